// A saved list of runs for each file. The list is cut into pages, so that a small edit rewrites
// only a page or two, and a sweeping one doesn't touch a row for every run.
import server/store
import ./runs { Run }
import ./spans { Offset, Span }

pub type PageSize = Int where 1 <= it <= 4_096

pub type RangeMap {
  // By the file's id and the end of the page's last run. No page is empty.
  pages: store.Table<(Text, Int), List<Run>, store.OnDisk> = store.Table(),
  counts: store.Table<Text, Int> = store.Table(),  // how many runs each file has, if any
}

pub RangeMap is store.Tables { may edit }

// The most runs in a page. Pages of any size can be read, so this is free to change.
pub const usual_page_size = 64

pub fn RangeMap.new() -> RangeMap { RangeMap {} }

pub fn RangeMap.run_count(self, file: Str) -> Int { @counts.get(file) else 0 }

// Returns the first `limit` spans of `window` whose labels are greater than `above`. Spans that
// meet are joined, whatever their labels.
pub fn RangeMap.find(self, file: Str, window: Span, above: Int, limit: Int) -> List<Span> {
  var found = List<Span>()
  for row in @pages.all().under(file).after((file, window.start)) {
    runs.collect(edit found, row.value(), window, above)

    // The last span may go on in the next page, so it's only complete once another follows it.
    if row.key().1 >= window.end or found.size > limit { break }
  }

  found.truncate(limit)
  found
}

// Gives every byte of `targets` this label, or none. They have to be in order, and not overlap or
// meet.
pub fn RangeMap.paint(
  edit self,
  file: Str,
  targets: [Span],
  label: Int?,
  page_size: PageSize = usual_page_size,
) {
  var done = 0
  while targets.get(done) is some(next) {
    nearby = @take_pages_around(file, next)

    // Later targets share this rewrite, as long as they can't reach a page that wasn't taken.
    count = targets[done..].partition_point(it => nearby.has_last_page or it.end < nearby.end())
    @put_pages(file, runs.painted(nearby.runs, targets[done..done + count], label), page_size)
    done += count
  }
}

// Erases every run whose label is at most some cutoff, and returns that. It's the lowest that
// leaves no more than `keep` runs.
pub fn RangeMap.erase_lowest(edit self, file: Str, keep: Size) -> Int {
  require keep < @run_count(file)

  var all = List<Run>()
  for (_, page) in @pages.remove_range(:under(file)) { all.extend(page) }
  @counts.remove(file)

  labels = all.map(run => run.label).sorted()
  cutoff = labels[labels.size - keep - 1]
  all.retain(run => run.label > cutoff)
  @put_pages(file, all, usual_page_size)
  cutoff
}

// Removes up to `limit` of the file's pages, and returns how many that was.
pub fn RangeMap.remove_some(edit self, file: Str, limit: Int) -> Int {
  removed = @pages.remove_range(:under(file), limit)
  for (_, page) in removed { @add_to_count(file, -page.size) }
  removed.size
}

data Nearby { runs: List<Run>, has_last_page: Bool }

fn Nearby.end(self) -> Offset { (@runs.last() else panic("no page is empty")).span.end }

// Removes the pages with a run that overlaps or meets `span`. The page before them comes too, so
// that small pages are merged as they're rewritten.
fn RangeMap.take_pages_around(edit self, file: Str, span: Span) -> Nearby {
  var pages = @pages.all().under(file).before((file, span.start)).reversed().limit(1).to_list()
  var has_last_page = true
  for row in @pages.all().under(file).from((file, span.start)) {
    pages.push((row.key(), row.value()))
    if row.key().1 > span.end {
      has_last_page = false
      break
    }
  }

  var taken = List<Run>()
  for (key, page) in pages {
    @pages.remove(key)
    taken.extend(page)
  }

  @add_to_count(file, -taken.size)
  Nearby { runs: taken, has_last_page }
}

// Saves runs that belong between two pages, in as few pages as will hold them, all about as full.
fn RangeMap.put_pages(edit self, file: Str, new: [Run], page_size: PageSize) {
  page_count = new.size.ceil_div(page_size)
  for i in 0..page_count {
    page = new[i * new.size / page_count..(i + 1) * new.size / page_count]
    @pages.insert((file, page[page.size - 1].span.end), page)
  }

  @add_to_count(file, new.size)
}

fn RangeMap.add_to_count(edit self, file: Str, more: Int) {
  count = @run_count(file) + more
  if count == 0 { @counts.remove(file) } else { @counts.put(file, count) }
}
