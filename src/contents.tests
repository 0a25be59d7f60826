import ./batch { Resize }
import ./model { Model, TinyBatch }
import ./samples { span, tiny_size }

// One file, in blocks so small that most edits cross several.
type TestFile {
  contents: Contents = Contents { blocks: Blocks(4) },
  summary: Summary = Summary {},
  limits: Limits = Limits {},
}

fn TestFile.commit(edit self, batch: Batch) { @contents.commit("f", edit @summary, batch, @limits) }
fn TestFile.apply(edit self, edits: [Edit]) { @commit(Batch { base: @summary.revision, edits }) }

fn TestFile.changes(self, since: Int) -> List<Span> {
  @contents.changes_in("f", @summary, spans.everything, since, 1_000)
}

fn TestFile.read(self) -> List<u8> {
  @contents.read("f", spans.between(0, @summary.length) else return [])
}

fn TestFile.stretches(self) -> List<Span> { @contents.stretches_in("f", spans.everything) }

fn write(at: Int, text: Str) -> Edit { :write(Write { at, bytes: text.bytes }) }
fn clear(start: Int, end: Int) -> Edit { :clear(span(start, end)) }
fn resize(length: Int) -> Edit { :resize(Resize { length }) }

test "what was cut off reads as zeros when the file grows again" {
  var file = TestFile {}
  file.apply([write(0, "abcdef")])
  file.apply([resize(2), each(resize(5), write(4, "\0"))])
  expect file.read() == "ab\0\0\0".bytes
}

test "stretches split and join, and written zeros are occupied" {
  var file = TestFile {}
  file.apply([write(2, "abcdef"), clear(4, 6)])
  expect file.stretches() == [span(2, 4), span(6, 8)] and file.summary.occupied == 4
  file.apply([write(4, "\0\0")])
  expect file.stretches() == [span(2, 8)] and file.summary.occupied == 6
}

// At revision 1, it has "abcd" and then a hole, and is 20 bytes long.
fn started_file() -> TestFile {
  var file = TestFile {}
  file.apply([write(0, "abcd"), resize(20)])
  file
}

fn late(only_edit: Edit) -> Batch { Batch { base: 1, edits: [only_edit] } }

test "late batches that touch different bytes are all accepted, even past the end" {
  var file = started_file()
  for it in [write(0, "x"), write(1, "y"), clear(2, 3), write(22, "q"), write(20, "p")] {
    file.commit(late(it))
  }

  expect file.read() == "xy\0d{"\0".repeat(16)}p\0q".bytes
}

test "one changed byte refuses a batch that read it or would write it" {
  var file = started_file()
  file.apply([write(2, "x")])
  batch = each(late(write(0, "123")), late(clear(2, 9)), late(resize(1)), Batch {
    ..late(write(9, "z")),
    reads: [span(2, 3)],
  })

  expect file.commit(batch) fails Conflict { ranges, length_changed: false }
    and ranges == [span(2, 3)]
}

test "clearing a hole changes nothing, but cutting one off does" {
  var file = started_file()
  file.apply([clear(3, 20)])
  expect file.changes(since: 1) == [span(3, 4)]
  file.commit(late(write(5, "x")))

  file.apply([resize(10), resize(20)])
  expect file.commit(late(write(15, "x"))) fails Conflict { .. }
}

test "a new length refuses only the batches that read or set the length" {
  var file = started_file()
  file.apply([each(resize(30), write(25, "x"))])
  expect file.commit(late(resize(40))) fails Conflict { length_changed: true, .. }
  expect file.commit(Batch { ..late(write(5, "x")), reads_length: true }) fails Conflict { .. }
  file.commit(late(write(5, "x")))
}

test "a revision that the file hasn't reached is refused" {
  var file = started_file()
  expect file.commit(Batch { base: 2, edits: [resize(max_length)] }) fails BadRevision.not_reached
  expect file.changes(since: 2) fails BadRevision.not_reached
}

test "sweeping spares what was written again" {
  var file = started_file()
  file.apply([clear(0, 4), write(1, "x")])
  _ = file.contents.sweep("f", 1)
  expect file.contents.blocks.read("f", base_layer, span(0, 4)) == "\0x\0\0".bytes
  expect not file.contents.needs_sweep("f")
}

test "removing a file leaves none of its rows, and all of another's" {
  var file = started_file(), other = Summary {}, steps = 0
  file.apply([write(0, "a".repeat(20)), clear(5, 6)])
  file.contents.commit("g", edit other, Batch { base: 0, edits: [write(0, "kept")] })
  while file.contents.remove_some("f", 2) > 0 { steps += 1 }

  expect steps == 3 and file.contents.blocks.read("f", base_layer, span(0, 20)) == [0; 20]
  expect file.stretches() == []
    and file.changes(since: 0) == []
    and not file.contents.needs_sweep("f")
  expect file.contents.read("g", span(0, 4)) == "kept".bytes
}

test "a batch can't leave more stretches than the limit" {
  var file = TestFile { limits: Limits { stretches: 2 } }
  file.apply([write(0, "abc"), write(5, "d"), write(9, "e"), clear(9, 10)])
  expect file.apply([each(write(7, "x"), clear(1, 2))]) fails TooManyStretches {}
}

test "a long history is forgotten from its oldest end" {
  var file = TestFile { limits: Limits { remembered_ranges: 2 } }
  for at in 0..4 { file.apply([write(at, "x")]) }
  expect file.changes(since: 0) == [span(0, 4)]

  file.apply([write(4, "x")])
  expect file.changes(since: 3) == [span(3, 5)] and file.contents.history.run_count("f") == 2
  expect file.changes(since: 2) fails BadRevision.forgotten
  expect file.commit(Batch { base: 2, edits: [write(2, "y")] }) fails BadRevision.forgotten
  expect file.read() == "xxxxx".bytes
}

test "forgetting never lets a conflict through" (batches: List<TinyBatch>) {
  var file = TestFile { limits: Limits { remembered_ranges: 2 } }, plain = Model {}
  for tiny in batches {
    batch = tiny.full(plain.revision())
    if batch.base < file.summary.oldest_base {
      expect file.commit(batch) fails BadRevision.forgotten
    } else if plain.conflicting_bytes(batch).is_empty() and not plain.has_length_conflict(batch) {
      file.commit(batch)
      plain.apply(batch.edits)
    } else {
      expect file.commit(batch) fails Conflict { .. }
    }

    expect file.read() == plain.read() and file.contents.history.run_count("f") <= 4
  }
}

// How many blocks the sweeper gets to after a batch.
type Sweep = Int where 0 <= it <= 2

// A file and its model, which are given the same batches.
type Twins { file: TestFile = TestFile {}, plain: Model = Model {} }

fn Twins.step(edit self, batch: Batch, sweep: Sweep) {
  expected = Conflict {
    ranges: @plain.conflicting_bytes(batch).first_items(100),
    length_changed: @plain.has_length_conflict(batch),
  }

  if expected.ranges.is_empty() and not expected.length_changed {
    @file.commit(batch)
    @plain.apply(batch.edits)
  } else {
    expect @file.commit(batch) fails Conflict(found) and found == expected
  }

  _ = @file.contents.sweep("f", sweep)
  expect @file.read() == @plain.read()
  expect @file.stretches() == @plain.stretches()
  expect @file.summary.occupied == @plain.occupied() and @file.summary.revision == @plain.revision()
}

fn Twins.finish(edit self) {
  for since in 0..=@plain.revision() { expect @file.changes(since) == @plain.changes(since) }

  // Once the sweeper is done, the blocks hold nothing but the occupied bytes.
  _ = @file.contents.sweep("f", @plain.max_size)
  expect not @file.contents.needs_sweep("f")
  expect @file.contents.blocks.read("f", base_layer, span(0, @plain.max_size))
    == @plain.read() + List.filled(@plain.max_size - @plain.bytes.size, u8(0))
}

test "a file agrees with the model" (steps: List<(TinyBatch, Sweep)>) {
  var twins = Twins {}
  for (tiny, sweep) in steps { twins.step(tiny.full(twins.plain.revision()), sweep) }
  twins.finish()
}

type Origin = Int where 0 <= it <= 400
type Stride = Int where 1 <= it <= 9
type FewSteps = List<(TinyBatch, Sweep)> where it.size <= 8

// It starts as a comb, whose stretches and history fill four pages each. With a short stride the
// edits crowd around one place, and with a long one each can cross several pages.
test "a file of many pages agrees with the model" (
  origin: Origin,
  stride: Stride,
  steps: FewSteps,
) {
  teeth = 4 * range_map.usual_page_size
  var twins = Twins { plain: Model { max_size: max(2 * teeth, origin + stride * tiny_size) } }
  twins.step(Batch { base: 0, edits: List.filled_by(teeth, i => write(2 * i, "x")) }, sweep: 0)
  for (tiny, sweep) in steps {
    batch = model.spread_out(tiny.full(twins.plain.revision()), at => origin + stride * at)
    twins.step(batch, sweep)
  }

  twins.finish()
}
