import ./batch { Resize }
import ./model { Model, TinyEdit }
import ./samples { span }

// One file, in blocks so small that most edits cross several.
type TestFile { contents: Contents = Contents { blocks: Blocks(4) }, summary: Summary = Summary {} }

fn TestFile.apply(edit self, edits: [Edit]) { @contents.apply("f", edit @summary, edits) }

fn TestFile.read(self) -> List<u8> {
  @contents.read("f", spans.between(0, @summary.length) else return [])
}

fn TestFile.stretches(self) -> List<Span> { @contents.stretches_in("f", spans.everything) }

fn write(at: Int, text: Str) -> Edit { :write(Write { at, bytes: text.bytes }) }
fn clear(start: Int, end: Int) -> Edit { :clear(span(start, end)) }
fn resize(length: Int) -> Edit { :resize(Resize { length }) }

test "what was cut off reads as zeros when the file grows again" {
  var file = TestFile {}
  file.apply([write(0, "abcdef")])
  file.apply([resize(2), each(resize(5), write(4, "\0"))])
  expect file.read() == "ab\0\0\0".bytes
}

test "stretches split and join, and written zeros are occupied" {
  var file = TestFile {}
  file.apply([write(2, "abcdef"), clear(4, 6)])
  expect file.stretches() == [span(2, 4), span(6, 8)] and file.summary.occupied == 4
  file.apply([write(4, "\0\0")])
  expect file.stretches() == [span(2, 8)] and file.summary.occupied == 6
}

test "a file agrees with the model" (batches: List<List<TinyEdit>>) {
  var file = TestFile {}, plain = Model {}
  for tiny in batches {
    edits = tiny.map(it => it.full())
    file.apply(edits)
    plain.apply(edits)
    expect file.read() == plain.read()
    expect file.stretches() == plain.stretches()
    expect file.summary.occupied == plain.occupied() and file.summary.revision == plain.revision
  }
}
