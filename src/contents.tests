import ./batch { Resize }
import ./model { Age, Model, TinyBatch }
import ./samples { span, tiny_size }

// One file, in blocks so small that most edits cross several.
type TestFile {
  contents: Contents = Contents { blocks: Blocks(4) },
  summary: Summary = Summary {},
  limits: Limits = Limits {},
}

fn TestFile.commit(edit self, batch: Batch) { @contents.commit("f", edit @summary, batch, @limits) }
fn TestFile.apply(edit self, edits: [Edit]) { @commit(Batch { base: @summary.revision, edits }) }

fn TestFile.changes(self, since: Int) -> List<Span> {
  @contents.changes_in("f", @summary, spans.everything, since, 1_000)
}

fn TestFile.read(self) -> List<u8> {
  @contents.read("f", spans.between(0, @summary.length) else return [])
}

fn TestFile.stretches(self) -> List<Span> { @contents.stretches_in("f", spans.everything) }

fn write(at: Int, text: Str) -> Edit { :write(Write { at, bytes: text.bytes }) }
fn clear(start: Int, end: Int) -> Edit { :clear(span(start, end)) }
fn resize(length: Int) -> Edit { :resize(Resize { length }) }

test "what was cut off reads as zeros when the file grows again" {
  var file = TestFile {}
  file.apply([write(0, "abcdef")])
  file.apply([resize(2), each(resize(5), write(4, "\0"))])
  expect file.read() == "ab\0\0\0".bytes
}

test "stretches split and join, and written zeros are occupied" {
  var file = TestFile {}
  file.apply([write(2, "abcdef"), clear(4, 6)])
  expect file.stretches() == [span(2, 4), span(6, 8)] and file.summary.occupied == 4
  file.apply([write(4, "\0\0")])
  expect file.stretches() == [span(2, 8)] and file.summary.occupied == 6
}

// At revision 1, it has "abcd" and then a hole, and is 20 bytes long.
fn started_file() -> TestFile {
  var file = TestFile {}
  file.apply([write(0, "abcd"), resize(20)])
  file
}

fn late(only_edit: Edit) -> Batch { Batch { base: 1, edits: [only_edit] } }

test "late batches that touch different bytes are all accepted, even past the end" {
  var file = started_file()
  for it in [write(0, "x"), write(1, "y"), clear(2, 3), write(22, "q"), write(20, "p")] {
    file.commit(late(it))
  }

  expect file.read() == "xy\0d{"\0".repeat(16)}p\0q".bytes
}

test "one changed byte refuses a batch that read it or would write it" {
  var file = started_file()
  file.apply([write(2, "x")])
  batch = each(late(write(0, "123")), late(clear(2, 9)), late(resize(1)), Batch {
    ..late(write(9, "z")),
    reads: [span(2, 3)],
  })

  expect file.commit(batch) fails Conflict { ranges, length_changed: false }
    and ranges == [span(2, 3)]
}

test "clearing a hole changes nothing, but cutting one off does" {
  var file = started_file()
  file.apply([clear(3, 20)])
  expect file.changes(since: 1) == [span(3, 4)]
  file.commit(late(write(5, "x")))

  file.apply([resize(10), resize(20)])
  expect file.commit(late(write(15, "x"))) fails Conflict { .. }
}

test "a new length refuses only the batches that read or set the length" {
  var file = started_file()
  file.apply([each(resize(30), write(25, "x"))])
  expect file.commit(late(resize(40))) fails Conflict { length_changed: true, .. }
  expect file.commit(Batch { ..late(write(5, "x")), reads_length: true }) fails Conflict { .. }
  file.commit(late(write(5, "x")))
}

test "a revision that the file hasn't reached is refused" {
  var file = started_file()
  expect file.commit(Batch { base: 2, edits: [resize(max_length)] }) fails BadRevision.not_reached
  expect file.changes(since: 2) fails BadRevision.not_reached
}

test "sweeping spares what was written again" {
  var file = started_file()
  file.apply([clear(0, 4), write(1, "x")])
  _ = file.contents.sweep("f", 1)
  expect file.contents.blocks.read("f", base_layer, span(0, 4)) == "\0x\0\0".bytes
  expect not file.contents.needs_sweep("f")
}

test "removing a file leaves none of its rows, and all of another's" {
  var file = started_file(), other = Summary {}, steps = 0
  file.apply([write(0, "a".repeat(20)), clear(5, 6)])
  file.contents.commit("g", edit other, Batch { base: 0, edits: [write(0, "kept")] })
  while file.contents.remove_some("f", 2) > 0 { steps += 1 }

  expect steps == 3 and file.contents.blocks.read("f", base_layer, span(0, 20)) == [0; 20]
  expect file.stretches() == []
    and file.changes(since: 0) == []
    and not file.contents.needs_sweep("f")
  expect file.contents.read("g", span(0, 4)) == "kept".bytes
}

test "a batch can't leave more stretches than the limit" {
  var file = TestFile { limits: Limits { stretches: 2 } }
  file.apply([write(0, "abc"), write(5, "d"), write(9, "e"), clear(9, 10)])
  expect file.apply([each(write(7, "x"), clear(1, 2))]) fails TooManyStretches {}
}

test "a long history is forgotten from its oldest end" {
  var file = TestFile { limits: Limits { remembered_ranges: 2 } }
  for at in 0..4 { file.apply([write(at, "x")]) }
  expect file.changes(since: 0) == [span(0, 4)]

  file.apply([write(4, "x")])
  expect file.changes(since: 3) == [span(3, 5)] and file.contents.history.run_count("f") == 2
  expect file.changes(since: 2) fails BadRevision.forgotten
  expect file.commit(Batch { base: 2, edits: [write(2, "y")] }) fails BadRevision.forgotten
  expect file.read() == "xxxxx".bytes
}

test "forgetting never lets a conflict through" (batches: List<TinyBatch>) {
  var file = TestFile { limits: Limits { remembered_ranges: 2 } }, plain = Model {}
  for tiny in batches {
    batch = tiny.full(plain.revision())
    if batch.base < file.summary.oldest_base {
      expect file.commit(batch) fails BadRevision.forgotten
    } else if plain.conflicting_bytes(batch).is_empty() and not plain.has_length_conflict(batch) {
      file.commit(batch)
      plain.apply(batch.edits)
    } else {
      expect file.commit(batch) fails Conflict { .. }
    }

    expect file.read() == plain.read() and file.contents.history.run_count("f") <= 4
  }
}

// How many blocks the sweeper gets to after a batch.
type Sweep = Int where 0 <= it <= 2

// A file and its model, which are given the same batches.
type Twins { file: TestFile = TestFile {}, plain: Model = Model {} }

fn Twins.step(edit self, batch: Batch, sweep: Sweep) {
  expected = Conflict {
    ranges: @plain.conflicting_bytes(batch).first_items(100),
    length_changed: @plain.has_length_conflict(batch),
  }

  if expected.ranges.is_empty() and not expected.length_changed {
    @file.commit(batch)
    @plain.apply(batch.edits)
  } else {
    expect @file.commit(batch) fails Conflict(found) and found == expected
  }

  _ = @file.contents.sweep("f", sweep)
  @compare()
}

fn Twins.compare(self) {
  expect @file.read() == @plain.read()
  expect @file.stretches() == @plain.stretches()
  expect @file.summary.occupied == @plain.occupied() and @file.summary.revision == @plain.revision()
  expect @file.summary.kept == @plain.kept()

  snapshots = @file.contents.snapshots_of("f")
  expect snapshots.map(it => it.name) == @plain.snapshots.map(it => it.name)
  for i, snapshot in snapshots {
    Version { number, revision, length, occupied } = snapshot.version
    plain = @plain.snapshots[i].file()
    expect revision == @plain.snapshots[i].revision and occupied == plain.occupied()
    expect (spans.between(0, length).map(it => @file.contents.read("f", it, number)) else [])
      == plain.read()
    for limit in [1, 1_000] {
      expect @file.contents.stretches_in("f", spans.everything, limit, number)
        == plain.stretches().first_items(limit)
    }
  }
}

fn Twins.finish(edit self) {
  for since in 0..=@plain.revision() { expect @file.changes(since) == @plain.changes(since) }

  // Once the sweeper is done, the blocks hold nothing but the bytes that are charged for.
  layers = @file.summary.snapshots_taken + 1
  _ = @file.contents.sweep("f", layers * @plain.max_size)
  expect not @file.contents.needs_sweep("f")
  var on_disk = List<(Int, u8)>()
  for layer in 0..layers {
    for at, byte in @file.contents.blocks.read("f", layer, span(0, @plain.max_size)) {
      if byte != 0 { on_disk.push((at, byte)) }
    }
  }

  expect on_disk.sorted() == @plain.used_bytes().values().filter(it => it.1 != 0).sorted()
  @compare()
}

test "a file agrees with the model" (steps: List<(TinyBatch, Sweep)>) {
  var twins = Twins {}
  for (tiny, sweep) in steps { twins.step(tiny.full(twins.plain.revision()), sweep) }
  twins.finish()
}

type Origin = Int where 0 <= it <= 400
type Stride = Int where 1 <= it <= 9
type FewSteps = List<(TinyBatch, Sweep)> where it.size <= 8

// It starts as a comb, whose stretches and history fill four pages each. With a short stride the
// edits crowd around one place, and with a long one each can cross several pages.
test "a file of many pages agrees with the model" (
  origin: Origin,
  stride: Stride,
  steps: FewSteps,
) {
  teeth = 4 * range_map.usual_page_size
  var twins = Twins { plain: Model { max_size: max(2 * teeth, origin + stride * tiny_size) } }
  twins.step(Batch { base: 0, edits: List.filled_by(teeth, i => write(2 * i, "x")) }, sweep: 0)
  for (tiny, sweep) in steps {
    batch = model.spread_out(tiny.full(twins.plain.revision()), at => origin + stride * at)
    twins.step(batch, sweep)
  }

  twins.finish()
}

fn TestFile.take_snapshot(edit self, name: Str) -> Version {
  @contents.take_snapshot("f", edit @summary, name, by: "ann").version
}

// Which of the file's snapshots, counting round from the oldest.
type Choice = Int where 0 <= it <= 5

type Action = send(TinyBatch) | take_snapshot | delete(Choice) | restore(Choice, Age?)

// `place` is as for `model.spread_out`.
fn Twins.act(edit self, action: Action, sweep: Sweep, place: fn(Int) -> Int) {
  match action {
    :send(tiny) => return @step(model.spread_out(tiny.full(@plain.revision()), place), sweep)
    :take_snapshot => {
      name = "{@file.summary.snapshots_taken}"
      if @plain.snapshots.size == 50 {
        expect @file.take_snapshot(name) fails NotTaken.too_many
      } else {
        _ = @file.take_snapshot(name)
        @plain.take_snapshot(name)
      }
    }
    :delete(choice) => if not @plain.snapshots.is_empty() {
      index = choice % @plain.snapshots.size
      number = @file.contents.snapshots_of("f")[index].version.number
      @file.contents.delete_snapshot("f", edit @file.summary, number)
      _ = @plain.snapshots.remove(index)
    }
    :restore(choice, age) => if not @plain.snapshots.is_empty() {
      @restore(choice % @plain.snapshots.size, base: max(@plain.revision() - (age else 0), 0))
    }
  }

  _ = @file.contents.sweep("f", sweep)
  @compare()
}

fn Twins.restore(edit self, index: Int, base: Int) {
  version = @file.contents.snapshots_of("f")[index].version
  (ranges, length_changed) = @plain.restore_conflict(base)
  if ranges.is_empty() and not length_changed {
    @file.contents.restore("f", edit @file.summary, version, base)
    @plain.restore(index)
  } else {
    expect @file.contents.restore("f", edit @file.summary, version, base) fails Conflict(found)
      and found == Conflict { ranges: ranges.first_items(100), length_changed }
  }
}

type Actions = List<(Action, Sweep)> where it.size <= 30

test "a file and its snapshots agree with the model" (actions: Actions) {
  var twins = Twins {}
  for (action, sweep) in actions { twins.act(action, sweep, at => at) }
  twins.finish()
}

type FewActions = List<(Action, Sweep)> where it.size <= 8

// It starts as two combs in different layers, so that the layers and overrides fill several pages.
test "snapshots of many pages agree with the model" (
  origin: Origin,
  stride: Stride,
  actions: FewActions,
) {
  teeth = 2 * range_map.usual_page_size
  var twins = Twins { plain: Model { max_size: max(4 * teeth, origin + stride * tiny_size) } }
  for base in 0..2 {
    twins.act(:take_snapshot, sweep: 0, at => at)
    twins.step(
      Batch { base, edits: List.filled_by(teeth, i => write((3 + base) * i, "xy")) },
      sweep: 0,
    )
  }

  for (action, sweep) in actions { twins.act(action, sweep, at => origin + stride * at) }
  twins.finish()
}

test "a restore writes no blocks, and a long one is forgotten as a batch would be" {
  var file = started_file()
  version = file.take_snapshot("one")
  file.apply([write(0, "x"), write(2, "y"), write(9, "z")])
  blocks = file.contents.block_count()
  file.contents.restore("f", edit file.summary, version, base: 2, Limits { remembered_ranges: 1 })
  expect file.contents.block_count() == blocks and file.read().starts_with("abcd\0")
  expect file.contents.restore("f", edit file.summary, version, base: 2) fails BadRevision.forgotten
}

test "a snapshot's stretches are joined and paged, however far apart they are" {
  var file = TestFile { contents: Contents {} }
  file.apply([write(4_000, "a".repeat(20_000)), write(1 << 40, "b"), write(max_length - 1, "c")])
  all = file.stretches()
  number = file.take_snapshot("one").number
  file.apply([write(5_000, "x"), write(1 << 30, "y"), resize(1 << 35)])
  for limit in 1..=4 {
    expect file.contents.stretches_in("f", spans.everything, limit, number)
      == all.first_items(limit)
  }

  expect file.contents.stretches_in("f", span(23_999, max_length), 1, number)
    == [span(23_999, 24_000)]
}

test "taking a snapshot copies nothing, and edits that cancel out leave nothing in it" {
  var file = started_file()
  _ = file.take_snapshot("one")
  file.apply([write(9, "x"), clear(9, 10)])
  expect file.contents.overrides.run_count(key_for("f", 1)) == 0
  expect file.contents.layers.run_count("f") == 0
}

test "a deleted snapshot leaves nothing of itself, even in the one before it" {
  var file = started_file()
  _ = file.take_snapshot("one")
  number = file.take_snapshot("two").number
  file.apply([write(9, "x")])
  later = file.take_snapshot("three").number
  file.apply([clear(9, 10)])
  for it in each([number, later], [later, number]) {
    file.contents.delete_snapshot("f", edit file.summary, it)
  }

  for it in 1..=3 {
    expect file.contents.overrides.run_count(key_for("f", it)) == 0
  }
}

test "removing a file removes its snapshots and every layer" {
  var file = started_file()
  for name in ["one", "two", "three"] {
    _ = file.take_snapshot(name)
    file.apply([write(0, "a".repeat(20)), clear(5, 6)])
  }

  limit = each(1, 100)
  while file.contents.remove_some("f", limit) > 0 {}
  contents = file.contents
  expect contents.block_count() == 0 and contents.snapshots.size() == 0
  expect not contents.needs_sweep("f") and contents.layers.run_count("f") == 0
  for number in 1..=3 {
    key = key_for("f", number)
    expect contents.overrides.run_count(key) == 0 and contents.unswept.run_count(key) == 0
  }
}

// Four places in each of five blocks of 4,096 bytes, so that edits begin and end on a block's edge,
// or just miss it. The last block is saved apart from the others.
type Place = Int where 0 <= it <= 20

fn near_an_edge(place: Int) -> Int { place / 4 * 4_096 + [0, 1, 2_000, 4_095][place % 4] }

// A write of zeros, with a 1 at each of the `marks` that it reaches.
data Upload { start: Place, end: Place, marks: (Place?, Place?), is_plain: Bool }

fn Upload.full(self) -> Edit {
  (at, end) = (near_an_edge(min(@start, @end)), near_an_edge(max(@start, @end) + 1))
  marks = [@marks.0, @marks.1].filter_map(it => it.map(place => near_an_edge(place)))
  bytes = List.filled_by(end - at, i => if marks.has(at + i) { u8(1) } else { u8(0) })
  :write(Write { at, bytes, sparse: not @is_plain })
}

type UploadStep = upload(Age, Upload, Upload?) | other(Action)
type UploadSteps = List<(UploadStep, Sweep)> where it.size <= 5

test "sparse writes agree with the model" (first: Upload, steps: UploadSteps) {
  set_time_limit(120s)
  var twins = Twins {
    file: TestFile { contents: Contents {} },
    plain: Model { max_size: near_an_edge(21) },
  }

  twins.step(Batch { base: 0, edits: [first.full()] }, sweep: 0)
  for (step, sweep) in steps {
    match step {
      :upload(age, one, another) => {
        edits = [some(one), another].filter_map(it => it.map(upload => upload.full()))
        twins.step(Batch { base: max(twins.plain.revision() - age, 0), edits }, sweep)
      }
      :other(action) => twins.act(action, sweep, at => at * 512)
    }
  }

  twins.finish()
}

test "one byte anywhere in a block is enough to store all of it" {
  var file = TestFile { contents: Contents {} }, bytes = List.filled(3 * 4_096, u8(0))
  bytes[each(4_096, 4_097, 6_000, 8_191)] = each(u8(1), 128)
  file.apply([:write(Write { at: 0, bytes, sparse: true })])
  expect file.stretches() == [span(4_096, 8_192)] and file.read() == bytes
}

test "the longest file's last block is a byte short, so it's never skipped" {
  var file = TestFile { contents: Contents {} }
  file.apply([:write(Write { at: max_length - 8_191, bytes: [0; 8_191], sparse: true })])
  expect file.stretches() == [span(max_length - 4_095, max_length)]
}

test "the limit on stretches applies to what a sparse write leaves" {
  var file = TestFile { contents: Contents {}, limits: Limits { stretches: 2 } }
  stripes = ("a".repeat(4_096) + "\0".repeat(4_096)).repeat(3)
  striped = Edit.write(Write { at: 0, bytes: stripes.bytes, sparse: true })
  file.apply([striped, clear(0, 4_096)])
  expect file.apply([striped]) fails TooManyStretches {}
}

test "versions with too many runs to hold at once are read in parts" {
  var file = TestFile { contents: Contents {} }
  (teeth, size) = (9_000, 45_000)
  file.apply([write(0, "a".repeat(size))])
  first = file.take_snapshot("first").number
  for done in 0..teeth by 1_000 {
    file.apply(List.filled_by(1_000, i => clear(5 * (done + i) + 1, 5 * (done + i) + 2)))
  }

  second = file.take_snapshot("second").number
  for done in 0..teeth by 1_000 {
    file.apply(List.filled_by(1_000, i => write(5 * (done + i) + 3, "b")))
  }

  for (number, tooth) in [(first, "aaaaa"), (second, "a\0aaa"), (current, "a\0aba")] {
    expect file.contents.bounded_prefix("f", number, span(0, size)).end < size
    for start in [0, 3] {
      expect file.contents.read("f", span(start, size), number)
        == tooth.repeat(teeth).bytes[start..]
    }

    expect file.contents.stretches_in("f", spans.everything, 10_000, number)
      == if number == first { [span(0, size)] } else { file.stretches() }
  }
}

// What one change may save is limited, and other writers wait for it.
test "what's left to the sweeper grows with the blocks, and not with the edits in them" {
  var file = TestFile { contents: Contents {} }
  file.apply([write(0, "a".repeat(2_000))])
  version = file.take_snapshot("one")
  file.apply(List.filled_by(1_000, i => write(2 * i, "b")))
  if each(true, false) {
    file.contents.delete_snapshot("f", edit file.summary, version.number)
  } else {
    file.contents.restore("f", edit file.summary, version, base: 2)
  }

  expect [0, 1].sum(layer => file.contents.unswept.run_count(unswept_key("f", layer))) == 1
}
