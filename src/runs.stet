// Lists of runs, which give some of a file's bytes a label. A list is in order, its runs don't
// overlap, and two that meet have different labels.
import ./spans { max_length, Offset, Span }

pub data Run { span: Span, label: Int }

pub spec fn are_in_order(runs: [Run]) -> Bool {
  every j in 0..runs.size {
    every i in 0..j { runs[i].span.end <= runs[j].span.start }
  }
}

spec fn are_joined(runs: [Run]) -> Bool {
  every i in 1..runs.size {
    runs[i - 1].span.end < runs[i].span.start or runs[i - 1].label != runs[i].label
  }
}

spec fn is_tidy(runs: [Run], end: Int) -> Bool {
  are_in_order(runs) and are_joined(runs) and every run in runs { run.span.end <= end }
}

pub spec fn has_label(runs: [Run], at: Int, label: Int) -> Bool {
  any run in runs { run.span.has(at) and run.label == label }
}

pub spec fn are_within(runs: [Run], start: Int, end: Int) -> Bool {
  every run in runs { start <= run.span.start and run.span.end <= end }
}

pub spec fn is_above(runs: [Run], at: Int, above: Int) -> Bool {
  claim result == any label: Int { label > above and has_label(runs, at, label) } by {
    prove every run in runs {
      if run.span.has(at) { has_label(runs, at, run.label) }
    }
  }

  any run in runs { run.span.has(at) and run.label > above }
}

// Returns `runs` with every byte of `targets` given this label, or left with no label if it's none.
// `targets` have to be in order, and not overlap or meet.
pub fn painted(runs: [Run], targets: [Span], label: Int?) -> List<Run> {
  spec is_valid = are_in_order(runs) and spans.are_apart(targets)
  claim if is_valid { is_tidy(result, max_length) }
  claim if is_valid {
    every at: Int, it: Int {
      has_label(result, at, it)
        == if spans.covers(targets, at) { label == some(it) } else { has_label(runs, at, it) }
    }
  }

  var out = List<Run>(), done: Offset = 0
  for i, target in targets {
    invariant done == if i == 0 { 0 } else { targets[i - 1].end }
    invariant if is_valid { is_tidy(out, done) }
    invariant if is_valid {
      every at: Int, it: Int {
        has_label(out, at, it)
          == (at < done
            and if spans.covers(targets[..i], at) {
              label == some(it)
            } else {
              has_label(runs, at, it)
            })
      }
    }

    if spans.between(done, target.start) is some(gap) { copy_within(edit out, runs, gap) }
    if label is some(new) { add(edit out, Run { span: target, label: new }) }
    done = target.end
  }

  if spans.between(done, max_length) is some(rest) { copy_within(edit out, runs, rest) }
  out
}

// Adds the parts of `runs` that are inside `window`.
fn copy_within(edit out: List<Run>, runs: [Run], window: Span) {
  claim if are_in_order(runs) and is_tidy(old out, window.start) {
    is_tidy(out, window.end) and every at: Int, it: Int {
      has_label(out, at, it)
        == (has_label(old out, at, it) or (window.has(at) and has_label(runs, at, it)))
    }
  }

  first = runs.partition_point(run => run.span.end <= window.start)
  for i in first..runs.size {
    invariant if are_in_order(runs) and is_tidy(old out, window.start) {
      is_tidy(out, window.end)
        and (i == runs.size or is_tidy(out, max(window.start, runs[i].span.start)))
        and every at: Int, it: Int {
          has_label(out, at, it)
            == (has_label(old out, at, it) or (window.has(at) and has_label(runs[..i], at, it)))
        }
    }

    span = runs[i].span.overlap(window) else break
    add(edit out, Run { span, label: runs[i].label })
  }
}

// Adds a run at the end, joining it to the last one if it carries on from there.
fn add(edit out: List<Run>, run: Run) {
  claim if is_tidy(old out, run.span.start) { is_tidy(out, run.span.end) }
  claim every at: Int, it: Int {
    has_label(out, at, it) == (has_label(old out, at, it) or (run.span.has(at) and run.label == it))
  }

  if out.last() is some(last) and last.span.end == run.span.start and last.label == run.label {
    out[out.size - 1] = Run { ..run, span: Span { start: last.span.start, end: run.span.end } }
  } else {
    out.push(run)
  }
}

// Adds the bytes of `window` whose labels are greater than `above` to `found`, which has to end
// before `runs` begin.
pub fn collect(edit found: List<Span>, runs: [Run], window: Span, above: Int) {
  spec fits = are_in_order(runs) and spans.are_apart(old found) and every run in runs {
    every span in old found { span.start <= run.span.start }
  }

  claim if fits { spans.are_apart(found) }
  claim if fits {
    every at: Int {
      spans.covers(found, at)
        == (spans.covers(old found, at) or (window.has(at) and is_above(runs, at, above)))
    }
  }

  for done, run in runs {
    invariant if fits and done < runs.size {
      every span in found { span.start <= runs[done].span.start }
    }

    if run.label > above and run.span.overlap(window) is some(span) {
      spans.extend(edit found, span)
    }
  }
}
