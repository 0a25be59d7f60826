// A map is edited by taking some neighboring pages out, and putting new ones in the gap.
part of range_map

// None of the file's pages reaches between `start` and `end`.
spec fn RangeMap.has_gap(self, file: Str, start: Int, end: Int) -> Bool {
  every page_end: Int {
    if page_end > start and @pages.row((file, page_end)) is some(page) {
      every run in page { end <= run.span.start }
    }
  }
}

// This map has the labels of `other`, and gives the file those of `more` too.
spec fn RangeMap.is_union(self, other: RangeMap, file: Str, more: [Run]) -> Bool {
  every id: Text, at: Int, label: Int {
    @has_label(id, at, label)
      == (other.has_label(id, at, label) or (id == file and runs.has_label(more, at, label)))
  }
}

data Nearby { runs: List<Run>, has_last_page: Bool }

fn Nearby.end(self) -> Offset { (@runs.last() else panic("no page is empty")).span.end }

// The gap that's left when these runs are taken from around `span`.
spec fn Nearby.gap_start(self, span: Span) -> Int {
  if @runs.is_empty() { span.start } else { min(span.start, @runs[0].span.start) }
}

spec fn Nearby.gap_end(self) -> Int {
  if @has_last_page or @runs.is_empty() { max_length } else { @runs[@runs.size - 1].span.end }
}

// Removes the pages with a run that overlaps or meets `span`. The page before them comes too, so
// that small pages are merged as they're rewritten. If that's fewer than `at_least`, so do the
// next.
fn RangeMap.take_pages_around(edit self, file: Str, span: Span, at_least: Int = 0) -> Nearby {
  spec was_valid = (old self).is_valid()
  claim if was_valid { @is_valid() and runs.are_in_order(result.runs) }
  claim if was_valid { (old self).is_union(self, file, result.runs) }
  claim if was_valid { @has_gap(file, result.gap_start(span), result.gap_end()) }
  claim if was_valid {
    runs.are_within(result.runs, result.gap_start(span), result.gap_end())
  }

  claim if was_valid {
    result.has_last_page or (result.runs.size > 0 and span.end < result.gap_end())
  }

  (pages, has_last_page) = @pages_around(file, span, at_least)
  taken = @remove_pages(file, pages)
  @add_to_count(file, -taken.size)
  Nearby { runs: taken, has_last_page }
}

type Page = ((Text, Int), List<Run>)

// They're some of the file's pages, in order.
spec fn RangeMap.has_pages(self, file: Str, pages: [Page]) -> Bool {
  (every page in pages { page.0.0 == file and @pages.row(page.0) == some(page.1) })
    and every j in 0..pages.size {
      every i in 0..j { pages[i].0.1 < pages[j].0.1 }
    }
}

spec fn has_end(pages: [Page], end: Int) -> Bool {
  any page in pages { page.0.1 == end }
}

// The pages for `take_pages_around`, and whether they go on to the end of the file's list.
fn RangeMap.pages_around(self, file: Str, span: Span, at_least: Int) -> (List<Page>, Bool) {
  claim @has_pages(file, result.0)
  claim result.1 or (result.0.size > 0 and result.0[result.0.size - 1].0.1 > span.end)
  claim every end: Int {
    if @pages.row((file, end)) is not none {
      result.0.size > 0
        and (has_end(result.0, end)
          or end < result.0[0].0.1 < span.start
          or (not result.1 and end > result.0[result.0.size - 1].0.1))
    }
  }

  var pages = @pages.all().under(file).before((file, span.start)).reversed().limit(1).to_list()
  spec var done: Int = span.start - 1
  for row in @pages.all().under(file).from((file, span.start)) {
    invariant done >= span.start - 1
    invariant every key: (Text, Int) {
      _rest.rows_left().has(key) == (key.0 == file and key.1 > done and @pages.row(key) is not none)
    }

    invariant @has_pages(file, pages) and every page in pages { page.0.1 <= done }
    invariant every end: Int {
      if end <= done and @pages.row((file, end)) is not none {
        pages.size > 0 and (has_end(pages, end) or end < pages[0].0.1 < span.start)
      }
    }

    prove every end: Int {
      if done < end < row.key().1 { @pages.row((file, end)) is none }
    }

    pages.push((row.key(), row.value()))
    spec done = row.key().1
    if row.key().1 > span.end and pages.size >= at_least { return (pages, false) }
  }

  (pages, true)
}

// Removes the pages, and returns their runs.
fn RangeMap.remove_pages(edit self, file: Str, pages: [Page]) -> List<Run> {
  spec fits = (old self).is_valid() and (old self).has_pages(file, pages)
  claim if fits { @is_valid() and runs.are_in_order(result) }
  claim if fits { (old self).is_union(self, file, result) }
  claim if fits {
    every key: (Text, Int) {
      @pages.row(key)
        == if key.0 == file and has_end(pages, key.1) { none } else { (old @pages).row(key) }
    }
  }

  claim if fits {
    if pages.is_empty() {
      result.is_empty()
    } else {
      result.size > 0 and result[0] == pages[0].1[0] and is_page(result, pages[pages.size - 1].0.1)
    }
  }

  var taken = List<Run>()
  for done, page in pages {
    invariant if fits {
      every key: (Text, Int) {
        @pages.row(key)
          == if key.0 == file and has_end(pages[..done], key.1) {
            none
          } else {
            (old @pages).row(key)
          }
      }
    }

    invariant if fits {
      if done == 0 {
        taken.is_empty()
      } else {
        is_page(taken, pages[done - 1].0.1) and taken[0] == pages[0].1[0]
      }
    }

    invariant if fits { (old self).is_union(self, file, taken) }

    @pages.remove(page.0)
    taken.extend(page.1)
  }

  taken
}

// Saves runs that belong between two pages, in as few pages as will hold them, all about as full.
fn RangeMap.put_pages(edit self, file: Str, new: [Run], page_size: PageSize) {
  spec fits = (old self).is_valid()
    and runs.are_in_order(new)
    and (new.is_empty() or (old self).has_gap(file, new[0].span.start, new[new.size - 1].span.end))
  claim if fits { @is_valid() and @is_union(old self, file, new) }

  page_count = new.size.ceil_div(page_size)
  var done = 0
  for i in 0..page_count {
    invariant 0 <= done <= new.size and if i == page_count { done == new.size }
    invariant if fits { @is_valid() and @is_union(old self, file, new[..done]) }
    invariant if fits and done < new.size {
      @has_gap(file, new[done].span.start, new[new.size - 1].span.end)
    }

    page = new[done..(i + 1) * new.size / page_count]
    @pages.insert((file, page[page.size - 1].span.end), page)
    prove if fits { is_page(page, page[page.size - 1].span.end) and @is_valid() }
    prove every at: Int, label: Int {
      runs.has_label(new[..done + page.size], at, label)
        == (runs.has_label(new[..done], at, label) or runs.has_label(page, at, label))
    }

    done += page.size
  }

  @add_to_count(file, new.size)
}

fn RangeMap.add_to_count(edit self, file: Str, more: Int) {
  count = @run_count(file) + more
  if count == 0 { @counts.remove(file) } else { @counts.put(file, count) }
}
