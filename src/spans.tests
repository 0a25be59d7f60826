import ./samples { TinySpan, span, spans_where, tiny_size }

test "spans that only meet don't overlap" {
  expect span(0, 5).overlap(span(5, 9)) is none
  expect span(0, 6).overlap(span(5, 9)) == span(5, 6)
}

test "joining keeps the same bytes, in the fewest spans" (tiny: List<TinySpan>) {
  given = tiny.map(it => it.span())
  expect joined(given) == spans_where(tiny_size, at => given.any(it => it.start <= at < it.end))
}

test "JSON can't give a span that's empty, backward or out of range" {
  text = each(
    `{"start":5,"end":5}`,
    `{"start":6,"end":5}`,
    `{"start":-1,"end":5}`,
    `{"start":0,"end":9007199254740992}`,
  )
  expect json.try_decode<Span>(text) is none
}
