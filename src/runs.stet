// Lists of runs, which give some of a file's bytes a label. A list is in order, its runs don't
// overlap, and two that meet have different labels.
import ./spans { max_length, Offset, Span }

pub data Run { span: Span, label: Int }

// Returns `runs` with every byte of `targets` given this label, or left with no label if it's none.
// `targets` have to be in order, and not overlap.
pub fn painted(runs: [Run], targets: [Span], label: Int?) -> List<Run> {
  var out = List<Run>(), done: Offset = 0
  for target in targets {
    if spans.between(done, target.start) is some(gap) { copy_within(edit out, runs, gap) }
    if label is some(new) { add(edit out, Run { span: target, label: new }) }
    done = target.end
  }

  if spans.between(done, max_length) is some(rest) { copy_within(edit out, runs, rest) }
  out
}

// Adds the parts of `runs` that are inside `window`.
fn copy_within(edit out: List<Run>, runs: [Run], window: Span) {
  first = runs.partition_point(run => run.span.end <= window.start)
  for i in first..runs.size {
    span = runs[i].span.overlap(window) else break
    add(edit out, Run { span, label: runs[i].label })
  }
}

// Adds a run at the end, joining it to the last one if it carries on from there.
fn add(edit out: List<Run>, run: Run) {
  if out.last() is some(last) and last.span.end == run.span.start and last.label == run.label {
    out[out.size - 1] = Run { ..run, span: Span { start: last.span.start, end: run.span.end } }
  } else {
    out.push(run)
  }
}

// Adds the bytes of `window` whose labels are greater than `above` to `found`, which has to end
// before `runs` begin.
pub fn collect(edit found: List<Span>, runs: [Run], window: Span, above: Int) {
  for run in runs {
    if run.label > above and run.span.overlap(window) is some(span) {
      spans.extend(edit found, span)
    }
  }
}
