// Lemmas about the count of a file's occupied bytes.
part of contents

spec fn count_covered(list: [Span], end: Int) -> Int {
  range_list(0, end).count(at => spans.covers(list, at))
}

// Adding one span that's apart from the others adds its size.
proof fn one_more_span(list: [Span], end: Int) {
  require list.size > 0, spans.are_apart(list), end >= 0
  claim count_covered(list, end)
    == count_covered(list[..list.size - 1], end)
      + max(min(end, list[list.size - 1].end) - list[list.size - 1].start, 0)
  decreases end

  if end > 0 { one_more_span(list, end - 1) }
}

proof fn sizes_count_bytes(list: [Span]) {
  require spans.are_apart(list)
  claim count_covered(list, max_length) == list.sum(it => it.size())

  if list.size > 0 {
    sizes_count_bytes(list[..list.size - 1])
    one_more_span(list, max_length)
  }
}

// Bytes that are in both `added` and `removed` count as neither.
proof fn count_moves(was: Contents, now: Contents, file: Str, added: [Span], removed: [Span]) {
  require spans.are_apart(added), spans.are_apart(removed)
  require every at: Int {
    Int(now.is_occupied(file, at)) - Int(was.is_occupied(file, at))
      == Int(spans.covers(added, at)) - Int(spans.covers(removed, at))
  }

  claim now.count_occupied(file) - was.count_occupied(file)
    == added.sum(it => it.size()) - removed.sum(it => it.size())

  // Each list's sizes are a count of bytes, so the four counts can be compared byte by byte.
  prove count_covered(added, max_length) - count_covered(removed, max_length)
      == added.sum(it => it.size()) - removed.sum(it => it.size()) by {
    sizes_count_bytes(added)
  }
}

// State's rules use these two for the files that a change leaves alone or creates.

pub proof fn same_file_agrees(was: Contents, now: Contents, file: Str, summary: Summary) {
  about now.is_same_for(was, file), was.agrees_with(file, summary)

  require now.is_same_for(was, file), was.agrees_with(file, summary)

  claim now.agrees_with(file, summary) and now.follows(file, summary, was, summary)

  prove every at: Int {
    now.byte(file, at) == was.byte(file, at)
      and now.is_occupied(file, at) == was.is_occupied(file, at)
  }
}

pub proof fn blank_file_agrees(contents: Contents, file: Str) {
  about contents.is_blank(file)

  require contents.is_blank(file)

  claim contents.agrees_with(file, Summary {})
}
