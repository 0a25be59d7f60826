// A saved list of runs for each file. The list is cut into pages, so that a small edit rewrites
// only a page or two, and a sweeping one doesn't touch a row for every run.
part pages

import server/store
import ./runs { Run }
import ./spans { max_length, Offset, Span }

pub type PageSize = Int where 1 <= it <= 4_096

pub type RangeMap {
  // By the file's id and the end of the page's last run. No page is empty.
  pages: store.Table<(Text, Int), List<Run>, store.OnDisk> = store.Table(),
  counts: store.Table<Text, Int> = store.Table(),  // how many runs each file has, if any
}

pub RangeMap is store.Tables { may edit }

// The most runs in a page. Pages of any size can be read, so this is free to change.
pub const usual_page_size = 64

// Enough that finding the first of them is little of the work.
const pages_at_once = 128

pub fn RangeMap.new() -> RangeMap { RangeMap {} }

// Each page is in order and is saved under its end, and a file's pages don't overlap.
pub spec fn RangeMap.is_valid(self) -> Bool {
  (every key: (Text, Int) {
    if @pages.row(key) is some(page) { is_page(page, key.1) }
  })
    and every file: Text, end: Int, later_end: Int {
      if end < later_end
          and @pages.row((file, end)) is not none
          and @pages.row((file, later_end)) is some(later) {
        every run in later { end <= run.span.start }
      }
    }
}

spec fn is_page(page: [Run], end: Int) -> Bool {
  runs.are_in_order(page)
    and page.size > 0
    and page[page.size - 1].span.end == end
    and every run in page { run.span.end <= end }
}

// What a map means, however it's cut into pages.
pub spec fn RangeMap.has_label(self, file: Str, at: Int, label: Int) -> Bool {
  opaque
  any end: Int {
    @pages.row((file, end)) is some(page) and runs.has_label(page, at, label)
  }
}

pub spec fn RangeMap.is_above(self, file: Str, at: Int, above: Int) -> Bool {
  any label: Int { label > above and @has_label(file, at, label) }
}

// The label that the map gives this byte, if any.
pub spec fn RangeMap.label_at(self, file: Str, at: Int) -> Int? {
  opaque

  claim result is none or 0 <= at < max_length

  claim if @is_valid() {
    every label: Int { @has_label(file, at, label) == (result == some(label)) }
  }

  end = try range_list(0, max_length + 1).find_where(end => {
    @pages.row((file, end)) is some(page) and runs.covers(page, at)
  })

  runs.label_at(try @pages.row((file, end)), at)
}

pub fn RangeMap.run_count(self, file: Str) -> Int { @counts.get(file) else 0 }

// Returns the first `limit` spans of `window` whose labels are greater than `above`. Spans that
// meet are joined, whatever their labels.
pub fn RangeMap.find(self, file: Str, window: Span, above: Int, limit: Int) -> List<Span> {
  claim if @is_valid() {
    spans.are_first(result, limit, at => window.has(at) and @is_above(file, at, above))
  }

  var found = List<Span>()
  spec var done: Int = window.start
  for row in @pages.all().under(file).after((file, window.start)) {
    invariant every key: (Text, Int) {
      _rest.rows_left().has(key) == (key.0 == file and key.1 > done and @pages.row(key) is not none)
    }

    invariant (done == window.start and found.is_empty()) or @pages.row((file, done)) is not none
    invariant if @is_valid() {
      spans.are_apart(found) and every span in found { span.start < done }
    }

    invariant if @is_valid() {
      every at: Int {
        spans.covers(found, at) == (at < done and window.has(at) and @is_above(file, at, above))
      }
    }

    prove @pages.row((file, row.key().1)) == some(row.value()) and row.key().1 > done
    prove every end: Int {
      if done < end < row.key().1 { @pages.row((file, end)) is none }
    }

    runs.collect(edit found, row.value(), window, above)
    spec done = row.key().1
    prove if @is_valid() {
      every at: Int {
        spans.covers(found, at) == (at < done and window.has(at) and @is_above(file, at, above))
      }
    }

    prove if @is_valid() {
      every span in found { spans.covers(found, span.start) and span.start < done }
    }

    // The last span may go on in the next page, so it's only complete once another follows it.
    if row.key().1 >= window.end or found.size > limit { break }
  }

  prove if @is_valid() and found.size <= limit {
    every at: Int {
      spans.covers(found, at) == (window.has(at) and @is_above(file, at, above))
    }
  }

  spans.keep_first(edit found, limit)
  found
}

// The start of `window`, up to where its runs would be too many to hold at once.
pub fn RangeMap.bounded_prefix(self, file: Str, window: Span) -> Span {
  claim result.start == window.start and result.end <= window.end

  if min(window.size(), @run_count(file)) <= pages_at_once * usual_page_size { return window }
  inside = @pages.all().under(file).after((file, window.start)).before((file, window.end))
  (_, end) = inside.limit(pages_at_once).keys().get(pages_at_once - 1) else return window
  Span { ..window, end }
}

// Gives each byte of `targets` the label that `choose` makes of its own and the one that the map
// has for it. A byte is left out if that's none.
pub fn RangeMap.relabel(
  self,
  file: Str,
  targets: [Run],
  choose: fn(Int, Int?) -> Int?,
) -> List<Run> {
  spec fits = @is_valid() and runs.are_in_order(targets)
  claim if fits { runs.are_in_order(result) }
  claim if fits {
    every at: Int {
      runs.label_at(result, at)
        == if runs.label_at(targets, at) is some(own) {
          choose(own, @label_at(file, at))
        } else {
          none
        }
    }
  }

  runs.relabeled(targets, @runs_near(file, targets), choose)
}

// The runs of every page that may have a byte of `targets`. The pages between those aren't read.
fn RangeMap.runs_near(self, file: Str, targets: [Run]) -> List<Run> {
  spec fits = @is_valid() and runs.are_in_order(targets)
  claim if fits { runs.are_in_order(result) }
  claim if fits {
    every at: Int, label: Int {
      if runs.covers(targets, at) {
        runs.has_label(result, at, label) == @has_label(file, at, label)
      }
    }
  }

  var found = List<Run>(), done = 0
  for i, target in targets {
    invariant if fits { @is_read_up_to(file, found, done, targets) }
    invariant i == 0 or targets[i - 1].span.end <= done

    while done < target.span.end {
      invariant if fits { @is_read_up_to(file, found, done, targets) }
      invariant i == 0 or targets[i - 1].span.end <= done

      rest = @pages.all().under(file).after((file, max(done, target.span.start)))
      [((_, end), page)] = rest.limit(1).to_list() else {
        prove every other: Int {
          if max(done, target.span.start) < other { @pages.row((file, other)) is none }
        }

        return found
      }

      prove @pages.row((file, end)) == some(page) and end > max(done, target.span.start)
      prove every other: Int {
        if max(done, target.span.start) < other < end { @pages.row((file, other)) is none }
      }

      found.extend(page)
      done = end
    }
  }

  found
}

// `found` has the labels of all of the wanted bytes before `done`, which is where a page ends.
spec fn RangeMap.is_read_up_to(self, file: Str, found: [Run], done: Int, wanted: [Run]) -> Bool {
  (done == 0 or @pages.row((file, done)) is not none)
    and runs.are_in_order(found)
    and runs.are_within(found, 0, done)
    and every at: Int, label: Int {
      if at < done and runs.covers(wanted, at) {
        runs.has_label(found, at, label) == @has_label(file, at, label)
      }
    }
}

// Gives every byte of `targets` this label. They have to be in order, and not overlap or meet.
pub fn RangeMap.paint(
  edit self,
  file: Str,
  targets: [Span],
  label: Int,
  page_size: PageSize = usual_page_size,
) {
  spec fits = (old self).is_valid() and spans.are_apart(targets)
  claim if fits { @is_valid() }
  claim if fits {
    every id: Text, at: Int, it: Int {
      @has_label(id, at, it)
        == if id == file and spans.covers(targets, at) {
          it == label
        } else {
          (old self).has_label(id, at, it)
        }
    }
  }

  claim if fits {
    every id: Text, at: Int, above: Int {
      @is_above(id, at, above)
        == if id == file and spans.covers(targets, at) {
          label > above
        } else {
          (old self).is_above(id, at, above)
        }
    }
  }

  @paint_runs(file, runs.labeled(targets, label), blank: none, page_size)
}

// Leaves every byte of `targets` with no label. They have to be as for `paint`.
pub fn RangeMap.erase(
  edit self,
  file: Str,
  targets: [Span],
  page_size: PageSize = usual_page_size,
) {
  spec fits = (old self).is_valid() and spans.are_apart(targets)
  claim if fits { @is_valid() }
  claim if fits {
    every id: Text, at: Int, it: Int {
      @has_label(id, at, it)
        == ((old self).has_label(id, at, it) and not (id == file and spans.covers(targets, at)))
    }
  }

  claim if fits {
    every id: Text, at: Int, above: Int {
      @is_above(id, at, above)
        == ((old self).is_above(id, at, above) and not (id == file and spans.covers(targets, at)))
    }
  }

  // `blank` only applies to the targets, so the map keeps its other runs that have this label.
  @paint_runs(file, runs.marked(targets), blank: runs.present, page_size)
}

// Gives every byte of `targets` the label that it has there, or none if that's `blank`.
pub fn RangeMap.paint_runs(
  edit self,
  file: Str,
  targets: [Run],
  blank: Int?,
  page_size: PageSize = usual_page_size,
) {
  spec fits = (old self).is_valid() and runs.are_in_order(targets)
  claim if fits { @is_valid() }
  claim if fits {
    every id: Text, at: Int, it: Int {
      @has_label(id, at, it)
        == if id == file and runs.covers(targets, at) {
          runs.has_label(targets, at, it) and some(it) != blank
        } else {
          (old self).has_label(id, at, it)
        }
    }
  }

  claim if fits {
    every id: Text, at: Int {
      @label_at(id, at)
        == if id == file and runs.label_at(targets, at) is some(it) {
          if some(it) == blank { none } else { some(it) }
        } else {
          (old self).label_at(id, at)
        }
    }
  }

  var done = 0, at_least = 0
  while targets.get(done)?.span is some(next) {
    invariant 0 <= done <= targets.size
    invariant if fits { @is_valid() }
    invariant if fits {
      every id: Text, at: Int, it: Int {
        @has_label(id, at, it)
          == if id == file and runs.covers(targets[..done], at) {
            runs.has_label(targets[..done], at, it) and some(it) != blank
          } else {
            (old self).has_label(id, at, it)
          }
      }
    }

    nearby = @take_pages_around(file, next, at_least)

    // Later targets share this rewrite, as long as they can't reach a page that wasn't taken.
    count =
      targets[done..].partition_point(it => nearby.has_last_page or it.span.end < nearby.end())
    spec group = targets[done..done + count]
    spec (start, end) = (nearby.gap_start(next), nearby.gap_end())

    prove if fits {
      every at: Int, it: Int {
        if runs.covers(group, at) { not @has_label(file, at, it) }
      }
    }

    new = runs.painted(nearby.runs, targets[done..done + count], blank)
    prove if fits {
      every at: Int, it: Int {
        if runs.has_label(new, at, it) { start <= at < end }
      }
    }

    prove if fits {
      every run in new {
        runs.has_label(new, run.span.start, run.label)
          and runs.has_label(new, run.span.end - 1, run.label)
      }
    }

    @put_pages(file, new, page_size)
    done += count

    // Finding a page costs far more than going on to the next, so while the targets are dense, each
    // rewrite takes more of them.
    at_least = min(min(count, targets.size - done) / 8, pages_at_once)
  }
}

// Erases every run whose label is at most some cutoff, and returns that. It's the lowest that
// leaves no more than `keep` runs.
pub fn RangeMap.erase_lowest(edit self, file: Str, keep: Size) -> Int {
  require keep < @run_count(file)
  claim if (old self).is_valid() {
    @is_valid() and any at: Int { (old self).has_label(file, at, result) }
  }

  claim if (old self).is_valid() {
    every id: Text, at: Int, label: Int {
      @has_label(id, at, label)
        == ((old self).has_label(id, at, label) and (id != file or label > result))
    }
  }

  var all = @take_pages_around(file, spans.everything).runs
  spec taken = all
  labels = all.map(run => run.label).sorted()
  cutoff = labels[labels.size - keep - 1]
  prove every run in all { runs.has_label(all, run.span.start, run.label) }

  all.retain(run => run.label > cutoff)
  prove if runs.are_in_order(taken) { runs.are_in_order(all) }
  prove every at: Int, label: Int {
    runs.has_label(all, at, label) == (runs.has_label(taken, at, label) and label > cutoff)
  }

  @put_pages(file, all, usual_page_size)
  cutoff
}

// Removes up to `limit` of the file's pages, and returns how many that was.
pub fn RangeMap.remove_some(edit self, file: Str, limit: Int) -> Int {
  claim if (old self).is_valid() { @is_valid() }
  claim every id: Text, at: Int, label: Int {
    if id != file {
      @has_label(id, at, label) == (old self).has_label(id, at, label)
    }
  }

  claim every at: Int, label: Int {
    if @has_label(file, at, label) { (old self).has_label(file, at, label) }
  }

  claim if (old self).is_valid() {
    every id: Text, at: Int {
      if id == file {
        @label_at(id, at) is none
          or (result >= limit and @label_at(id, at) == (old self).label_at(id, at))
      } else {
        @label_at(id, at) == (old self).label_at(id, at)
      }
    }
  }

  claim 0 <= result <= 1 << 56
  claim if result < limit {
    every at: Int, label: Int { not @has_label(file, at, label) }
  }

  removed = @pages.remove_range(:under(file), limit)
  for (_, page) in removed { @add_to_count(file, -page.size) }
  removed.size
}
