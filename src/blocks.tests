import ./samples { TinySpan, span, tiny_size }

type TinyBlockSize = Int where 1 <= it <= 16

test "blocks agree with a plain list" (size: TinyBlockSize, steps: List<(TinySpan, u8, TinySpan)>) {
  var blocks = Blocks(size), plain = List.filled(tiny_size, u8(0))
  for other in ["a", "bb"] { blocks.write(other, span(0, tiny_size), [7; tiny_size]) }

  for (written, first, wanted) in steps {
    (target, window) = (written.span(), wanted.span())
    bytes = List.filled_by(target.size(), i => u8.wrap(first + i))
    blocks.write("b", target, bytes)
    plain[target.start..target.end].copy_from(bytes)
    expect blocks.read("b", window) == plain[window.start..window.end]
  }
}

test "a block keeps just what was written, and joins pieces that meet" {
  var blocks = Blocks {}
  for at in [0, 16_000, 1] { blocks.write("a", span(at, at + 1), [9]) }
  expect blocks.rows.get(("a", 0))
    == [Piece { start: 0, bytes: [9, 9] }, Piece { start: 16_000, bytes: [9] }]
}

test "the last possible byte can be written" {
  var blocks = Blocks {}
  blocks.write("a", span(max_length - 1, max_length), [9])
  expect blocks.read("a", span(max_length - 2, max_length)) == [0, 9]
}
