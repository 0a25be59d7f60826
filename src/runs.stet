// Lists of runs, which give some of a file's bytes a label. A list is in order, its runs don't
// overlap, and two that meet have different labels.
import ./spans { max_length, Offset, Span }

pub data Run { span: Span, label: Int }

// Runs that only say which bytes are meant, as a set does, all have the label `present`. It's saved
// with them, so it can't change. A byte with no run counts as `absent`, which is lower, so the
// bytes of a set are those whose labels are above that.
pub const present = 1
pub const absent = 0

pub spec fn are_in_order(runs: [Run]) -> Bool {
  every j in 0..runs.size {
    every i in 0..j { runs[i].span.end <= runs[j].span.start }
  }
}

spec fn are_joined(runs: [Run]) -> Bool {
  every i in 1..runs.size {
    runs[i - 1].span.end < runs[i].span.start or runs[i - 1].label != runs[i].label
  }
}

spec fn is_tidy(runs: [Run], end: Int) -> Bool {
  are_in_order(runs) and are_joined(runs) and every run in runs { run.span.end <= end }
}

pub spec fn has_label(runs: [Run], at: Int, label: Int) -> Bool {
  any run in runs { run.span.has(at) and run.label == label }
}

pub spec fn are_within(runs: [Run], start: Int, end: Int) -> Bool {
  every run in runs { start <= run.span.start and run.span.end <= end }
}

pub spec fn is_above(runs: [Run], at: Int, above: Int) -> Bool {
  claim result == any label: Int { label > above and has_label(runs, at, label) } by {
    prove every run in runs {
      if run.span.has(at) { has_label(runs, at, run.label) }
    }
  }

  any run in runs { run.span.has(at) and run.label > above }
}

pub spec fn covers(runs: [Run], at: Int) -> Bool {
  any run in runs { run.span.has(at) }
}

// The label that the runs give this byte, if any.
pub spec fn label_at(runs: [Run], at: Int) -> Int? {
  opaque

  claim (result is not none) == covers(runs, at)
  claim if result is some(label) { has_label(runs, at, label) and 0 <= at < max_length }
  claim if are_in_order(runs) {
    every label: Int { has_label(runs, at, label) == (result == some(label)) }
  }

  runs[try runs.find_where(run => run.span.has(at))].label
}

pub fn labeled(targets: [Span], label: Int) -> List<Run> {
  claim if spans.are_apart(targets) { are_in_order(result) }
  claim every at: Int {
    label_at(result, at) == if spans.covers(targets, at) { some(label) } else { none }
  }

  targets.map(span => Run { span, label })
}

// These bytes as a set, for a function that takes runs but doesn't look at their labels.
pub fn marked(targets: [Span]) -> List<Run> { labeled(targets, present) }

// Returns `runs` with every byte of `targets` given its label there, or left with no label if
// that's `blank`.
pub fn painted(runs: [Run], targets: [Run], blank: Int?) -> List<Run> {
  spec is_valid = are_in_order(runs) and are_in_order(targets)
  claim if is_valid { is_tidy(result, max_length) }
  claim if is_valid {
    every at: Int, it: Int {
      has_label(result, at, it)
        == if covers(targets, at) {
          has_label(targets, at, it) and some(it) != blank
        } else {
          has_label(runs, at, it)
        }
    }
  }

  var out = List<Run>(), done: Offset = 0
  for i, target in targets {
    invariant done == if i == 0 { 0 } else { targets[i - 1].span.end }
    invariant if is_valid { is_tidy(out, done) }
    invariant if is_valid {
      every at: Int, it: Int {
        has_label(out, at, it)
          == (at < done
            and if covers(targets[..i], at) {
              has_label(targets[..i], at, it) and some(it) != blank
            } else {
              has_label(runs, at, it)
            })
      }
    }

    if spans.between(done, target.span.start) is some(gap) { copy_within(edit out, runs, gap) }
    if some(target.label) != blank { add(edit out, target) }
    done = target.span.end
  }

  if spans.between(done, max_length) is some(rest) { copy_within(edit out, runs, rest) }
  out
}

// Gives each byte of `runs` the label that `choose` makes of its own and the one that it has in
// `other`. A byte is left out if that's none.
pub fn relabeled(runs: [Run], other: [Run], choose: fn(Int, Int?) -> Int?) -> List<Run> {
  spec fits = are_in_order(runs) and are_in_order(other)
  claim if fits { are_in_order(result) }
  claim if fits {
    every at: Int {
      label_at(result, at)
        == if label_at(runs, at) is some(own) { choose(own, label_at(other, at)) } else { none }
    }
  }

  var out = List<Run>(), passed = 0
  for i, run in runs {
    spec reached = if i == 0 { 0 } else { runs[i - 1].span.end }

    invariant if fits {
      is_tidy(out, reached) and are_within(other[..passed], 0, reached)
    }

    invariant if fits {
      every at: Int, it: Int {
        has_label(out, at, it)
          == (at < reached
            and label_at(runs, at) is some(own)
            and choose(own, label_at(other, at)) == some(it))
      }
    }

    var done = run.span.start
    while done < run.span.end {
      invariant 0 <= passed <= other.size and run.span.start <= done <= run.span.end
      invariant if fits { is_tidy(out, done) and are_within(other[..passed], 0, done) }
      invariant if fits {
        every at: Int, it: Int {
          has_label(out, at, it)
            == (at < done
              and label_at(runs, at) is some(own)
              and choose(own, label_at(other, at)) == some(it))
        }
      }

      while other.get(passed) is some(it) and it.span.end <= done { passed += 1 }
      (found, end): (Int?, Offset) = match other.get(passed) {
        some(next) if next.span.start <= done => (some(next.label), next.span.end)
        some(next) => (none, next.span.start)
        none => (none, max_length)
      }

      span = Span { start: done, end: min(end, run.span.end) }
      prove if fits {
        every at in span.start..span.end {
          label_at(runs, at) == some(run.label) and label_at(other, at) == found
        }
      }

      if choose(run.label, found) is some(label) { add(edit out, Run { span, label }) }
      done = span.end
    }
  }

  prove if fits {
    every at: Int, it: Int {
      (label_at(out, at) == some(it))
        == (label_at(runs, at) is some(own) and choose(own, label_at(other, at)) == some(it))
    }
  }

  out
}

// Adds the parts of `runs` that are inside `window`.
fn copy_within(edit out: List<Run>, runs: [Run], window: Span) {
  claim if are_in_order(runs) and is_tidy(old out, window.start) {
    is_tidy(out, window.end) and every at: Int, it: Int {
      has_label(out, at, it)
        == (has_label(old out, at, it) or (window.has(at) and has_label(runs, at, it)))
    }
  }

  first = runs.partition_point(run => run.span.end <= window.start)
  for i in first..runs.size {
    invariant if are_in_order(runs) and is_tidy(old out, window.start) {
      is_tidy(out, window.end)
        and (i == runs.size or is_tidy(out, max(window.start, runs[i].span.start)))
        and every at: Int, it: Int {
          has_label(out, at, it)
            == (has_label(old out, at, it) or (window.has(at) and has_label(runs[..i], at, it)))
        }
    }

    span = runs[i].span.overlap(window) else break
    add(edit out, Run { span, label: runs[i].label })
  }
}

// Adds a run at the end, joining it to the last one if it carries on from there.
fn add(edit out: List<Run>, run: Run) {
  claim if is_tidy(old out, run.span.start) { is_tidy(out, run.span.end) }
  claim every at: Int, it: Int {
    has_label(out, at, it) == (has_label(old out, at, it) or (run.span.has(at) and run.label == it))
  }

  if out.last() is some(last) and last.span.end == run.span.start and last.label == run.label {
    out[out.size - 1] = Run { ..run, span: Span { start: last.span.start, end: run.span.end } }
  } else {
    out.push(run)
  }
}

// The bytes whose labels are wanted, in the fewest spans.
pub fn spans_where(runs: [Run], is_wanted: fn(Int) -> Bool) -> List<Span> {
  claim if are_in_order(runs) { spans.are_apart(result) }
  claim if are_in_order(runs) {
    every at: Int {
      spans.covers(result, at) == (label_at(runs, at) is some(label) and is_wanted(label))
    }
  }

  var found = List<Span>()
  for done, run in runs {
    invariant if are_in_order(runs) and done < runs.size {
      every span in found { span.start <= runs[done].span.start }
    }

    invariant if are_in_order(runs) {
      spans.are_apart(found) and every at: Int {
        spans.covers(found, at)
          == any it in runs[..done] { it.span.has(at) and is_wanted(it.label) }
      }
    }

    if is_wanted(run.label) { spans.extend(edit found, run.span) }
  }

  found
}

// Adds the bytes of `window` whose labels are greater than `above` to `found`, which has to end
// before `runs` begin.
pub fn collect(edit found: List<Span>, runs: [Run], window: Span, above: Int) {
  spec fits = are_in_order(runs) and spans.are_apart(old found) and every run in runs {
    every span in old found { span.start <= run.span.start }
  }

  claim if fits { spans.are_apart(found) }
  claim if fits {
    every at: Int {
      spans.covers(found, at)
        == (spans.covers(old found, at) or (window.has(at) and is_above(runs, at, above)))
    }
  }

  for done, run in runs {
    invariant if fits and done < runs.size {
      every span in found { span.start <= runs[done].span.start }
    }

    if run.label > above and run.span.overlap(window) is some(span) {
      spans.extend(edit found, span)
    }
  }
}
