// Lemmas about the counts of a file's occupied and kept bytes.
part of contents

spec fn count_covered(list: [Span], end: Int) -> Int {
  range_list(0, end).count(at => spans.covers(list, at))
}

// Adding one span that's apart from the others adds its size.
proof fn one_more_span(list: [Span], end: Int) {
  require list.size > 0, spans.are_apart(list), end >= 0
  claim count_covered(list, end)
    == count_covered(list[..list.size - 1], end)
      + max(min(end, list[list.size - 1].end) - list[list.size - 1].start, 0)
  decreases end

  if end > 0 { one_more_span(list, end - 1) }
}

proof fn sizes_count_bytes(list: [Span]) {
  require spans.are_apart(list)
  claim count_covered(list, max_length) == list.sum(it => it.size())

  if list.size > 0 {
    sizes_count_bytes(list[..list.size - 1])
    one_more_span(list, max_length)
  }
}

// Bytes that are in both `added` and `removed` count as neither.
proof fn count_moves(was: Contents, now: Contents, file: Str, added: [Span], removed: [Span]) {
  require spans.are_apart(added), spans.are_apart(removed)
  require every at: Int {
    Int(now.is_occupied(file, at)) - Int(was.is_occupied(file, at))
      == Int(spans.covers(added, at)) - Int(spans.covers(removed, at))
  }

  claim now.count_occupied(file) - was.count_occupied(file)
    == added.sum(it => it.size()) - removed.sum(it => it.size())

  // Each list's sizes are a count of bytes, so the four counts can be compared byte by byte.
  prove count_covered(added, max_length) - count_covered(removed, max_length)
      == added.sum(it => it.size()) - removed.sum(it => it.size()) by {
    sizes_count_bytes(added)
  }
}

proof fn two_items_move(was: fn(Int) -> Bool, now: fn(Int) -> Bool, a: Int, b: Int, end: Int) {
  require end >= 0, every item: Int { item == a or item == b or was(item) == now(item) }
  claim range_list(0, end).count(item => now(item)) - range_list(0, end).count(item => was(item))
    == (if 0 <= a < end { Int(now(a)) - Int(was(a)) } else { 0 })
      + (if 0 <= b < end and b != a { Int(now(b)) - Int(was(b)) } else { 0 })
  decreases end

  if end > 0 { two_items_move(was, now, a, b, end - 1) }
}

// At this offset, only the layers `a` and `b` may have begun or ceased to be kept.
proof fn two_layers_move(was: Contents, now: Contents, file: Str, at: Int, a: Int, b: Int) {
  require every layer: Int {
    layer == a or layer == b or was.is_kept(file, layer, at) == now.is_kept(file, layer, at)
  }

  claim now.count_kept_at(file, at) - was.count_kept_at(file, at)
    == (if 0 <= a < current {
      Int(now.is_kept(file, a, at)) - Int(was.is_kept(file, a, at))
    } else {
      0
    })
      + (if 0 <= b < current and b != a {
        Int(now.is_kept(file, b, at)) - Int(was.is_kept(file, b, at))
      } else {
        0
      })

  two_items_move(it => was.is_kept(file, it, at), it => now.is_kept(file, it, at), a, b, current)
}

proof fn kept_count_moves(
  was: Contents,
  now: Contents,
  file: Str,
  added: [Span],
  freed: [Span],
  returned: [Span],
) {
  require spans.are_apart(added), spans.are_apart(freed), spans.are_apart(returned)
  require every at: Int {
    now.count_kept_at(file, at) - was.count_kept_at(file, at)
      == Int(spans.covers(added, at))
        - Int(spans.covers(freed, at))
        - Int(spans.covers(returned, at))
  }

  claim now.count_kept(file) - was.count_kept(file)
    == added.sum(it => it.size()) - freed.sum(it => it.size()) - returned.sum(it => it.size())

  sizes_count_bytes(added)
}

proof fn no_offset_costs_more(was: Contents, now: Contents, file: Str) {
  require every at: Int {
    Int(now.is_occupied(file, at)) + now.count_kept_at(file, at)
      <= Int(was.is_occupied(file, at)) + was.count_kept_at(file, at)
  }

  claim now.count_occupied(file) + now.count_kept(file)
    <= was.count_occupied(file) + was.count_kept(file)
}

proof fn only_filled_offsets_cost_more(was: Contents, now: Contents, file: Str, wanted: [Run]) {
  require every at: Int {
    Int(now.is_occupied(file, at)) + now.count_kept_at(file, at)
      <= Int(was.is_occupied(file, at))
        + was.count_kept_at(file, at)
        + Int((runs.label_at(wanted, at) else hole) != hole)
  }

  claim now.count_occupied(file) + now.count_kept(file)
    <= was.count_occupied(file) + was.count_kept(file) + count_filled(wanted)
}

proof fn same_sources_agree(was: Contents, now: Contents, file: Str) {
  about now.has_same_sources(was, file)

  require now.has_same_sources(was, file)

  claim every number: Int, at: Int { now.source(file, number, at) == was.source(file, number, at) }
  claim now.count_occupied(file) == was.count_occupied(file)
    and now.count_kept(file) == was.count_kept(file)

  older_sources_agree(was, now, file, current)
  prove every at: Int { now.count_kept_at(file, at) == was.count_kept_at(file, at) } by {
    two_layers_move(was, now, file, at, hole, hole)
  }
}

// State's rules use these for the files that a change leaves alone or creates.

pub proof fn same_file_agrees(was: Contents, now: Contents, file: Str, summary: Summary) {
  about now.is_same_for(was, file), was.agrees_with(file, summary)

  require now.is_same_for(was, file), was.agrees_with(file, summary)

  claim now.agrees_with(file, summary) and now.follows(file, summary, was, summary)
  claim now.keeps_snapshots(file, summary, was, summary) and now.listed(file) == was.listed(file)
}

pub proof fn blank_file_agrees(contents: Contents, file: Str) {
  about contents.is_blank(file)

  require contents.is_blank(file)

  claim contents.agrees_with(file, Summary {})

  prove every at: Int { contents.count_kept_at(file, at) == 0 }
}

pub proof fn same_list_is_fair(
  was: Contents,
  now: Contents,
  file: Str,
  member: Str,
  is_owner: Bool,
) {
  about now.is_fair(file, was, member, is_owner)

  claim if now.listed(file) == was.listed(file) { now.is_fair(file, was, member, is_owner) }
}

pub proof fn file_is_same_as_itself(contents: Contents, file: Str) {
  about contents.is_same_for(contents, file)

  claim contents.is_same_for(contents, file)
}

pub proof fn same_file_is_blank(was: Contents, now: Contents, file: Str) {
  about now.is_same_for(was, file), was.is_blank(file)

  require now.is_same_for(was, file), was.is_blank(file)

  claim now.is_blank(file)
}
