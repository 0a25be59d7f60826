import ./samples { TinySpan, span, spans_where, tiny_size }

type Label = Int where 1 <= it <= 3
type TinyPageSize = Int where 1 <= it <= 4
type Limit = Int where 1 <= it <= 5

data Step { targets: List<TinySpan>, label: Label?, window: TinySpan, limit: Limit }

// The runs of "b" start out as a comb, so that they fill many pages. Other files lie on each side.
test "a map agrees with a label for each byte" (page_size: TinyPageSize, steps: List<Step>) {
  var map = RangeMap {}, labels = List.filled_by(tiny_size, at => at % 2)
  teeth = spans_where(tiny_size, at => labels[at] == 1)
  for file in ["a", "b", "bb"] { map.paint(file, teeth, 1, page_size) }

  for step in steps {
    targets = spans.joined(step.targets.map(it => span(it.start, it.start + 1 + it.size / 8)))
      .filter_map(it => it.overlap(span(0, tiny_size)))
    match step.label {
      some(label) => map.paint("b", targets, label, page_size)
      none => map.erase("b", targets, page_size)
    }

    for it in targets {
      for at in it.start..it.end { labels[at] = step.label else 0 }
    }

    window = step.window.span()
    for above in 0..=3 {
      expected = spans_where(window.end, at => at >= window.start and labels[at] > above)
      expect map.find("b", window, above, step.limit) == expected.first_items(step.limit)
    }

    counts = [1, 2, 3].map(label => spans_where(tiny_size, at => labels[at] == label).size)
    expect map.run_count("b") == counts.sum()
  }

  for file in ["a", "bb"] { expect map.find(file, spans.everything, 0, 100) == teeth }
}

test "runs join across many pages, and erasing them leaves no rows" {
  var map = RangeMap {}
  for i in 0..1_000 { map.paint("a", [span(2 * i, 2 * i + 1)], 1) }
  expect map.run_count("a") == 1_000 and map.pages.size() <= 2 * 1_000 / usual_page_size

  map.paint("a", List.filled_by(999, i => span(2 * i + 1, 2 * i + 2)), 1)
  expect map.run_count("a") == 1 and map.find("a", spans.everything, 0, 9) == [span(0, 1_999)]

  map.erase("a", [spans.everything])
  expect map.pages.size() == 0 and map.counts.size() == 0
}

// Labels for the first few bytes, of which some have none.
type Labels = List<Label?> where it.size <= tiny_size

fn runs_of(labels: [Int?]) -> List<Run> {
  all = [1, 2, 3].flat_map(label => {
    runs.labeled(spans_where(labels.size, at => labels[at] == label), label)
  })

  all.sorted_by(run => run.span.start)
}

test "runs with many labels are painted, and compared with the map" (
  page_size: TinyPageSize,
  steps: List<(Labels, Labels)>,
) {
  var map = RangeMap {}, plain = List.filled_by(tiny_size, at => Label.of(2 * (at % 2)))
  for file in ["a", "b", "bb"] {
    map.paint_runs(file, runs_of(plain.map(it => it)), 3, page_size)
  }

  for (painted, wanted) in steps {
    map.paint_runs("b", runs_of(painted.map(it => it)), blank: 3, page_size)
    for at, label in painted {
      if label is not none {
        plain[at] = if label == 3 { none } else { label }
      }
    }

    // Each byte gets the map's label or else its own, and is left out if they're the same.
    found = map.relabel("b", runs_of(wanted.map(it => it)), (own, other) => {
      if other == own { none } else { other else own }
    })

    expect found == runs_of(List.filled_by(wanted.size, at => {
      own = try wanted[at]
      if plain[at] == own { none } else { plain[at] else own }
    }))
  }
}
