import ./samples { TinySpan, span, tiny_size }

fn run(start: Int, end: Int, label: Int) -> Run { Run { span: span(start, end), label } }

test "erasing the middle splits a run, and painting it again joins the halves" {
  halves = painted([run(0, 9, 1)], [run(3, 5, 0)], blank: 0)
  expect halves == [run(0, 3, 1), run(5, 9, 1)]
  expect painted(halves, [run(3, 5, 1)], blank: 0) == [run(0, 9, 1)]
  expect painted(halves, [run(3, 5, 2)], blank: 0) == [run(0, 3, 1), run(3, 5, 2), run(5, 9, 1)]
}

type Label = Int where 1 <= it <= 2

test "painting agrees with a label for each byte" (steps: List<(List<TinySpan>, Label?)>) {
  var runs = List<Run>(), labels = List.filled(tiny_size, 0)
  for (tiny, label) in steps {
    targets = spans.joined(tiny.map(it => it.span()))
    runs = painted(runs, labeled(targets, label else 0), blank: 0)
    for target in targets {
      for at in target.start..target.end { labels[at] = label else 0 }
    }

    expect runs.map(it => it.span.start).is_sorted()
    for wanted in 1..=2 {
      found = runs.filter(it => it.label == wanted).map(it => it.span)
      expect found == samples.spans_where(tiny_size, at => labels[at] == wanted)
    }
  }
}
