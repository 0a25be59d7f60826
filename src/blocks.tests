import ./samples { TinySpan, span, tiny_size }

type TinyBlockSize = Int where 1 <= it <= 16

type Layer = Int where 0 <= it <= 2

test "blocks agree with a plain list for each layer" (
  size: TinyBlockSize,
  steps: List<(Layer, TinySpan, u8, TinySpan)>,
  sources: [Layer?; tiny_size],
) {
  var blocks = Blocks(size), plain = List.filled(3, List.filled(tiny_size, u8(0)))
  for other in ["a", "bb"] {
    for layer in 0..3 {
      blocks.write(other, layer, span(0, tiny_size), [7; tiny_size])
    }
  }

  for (layer, written, first, wanted) in steps {
    (target, window) = (written.span(), wanted.span())
    bytes = List.filled_by(target.size(), i => u8.wrap(first + i))
    blocks.write("b", layer, target, bytes)
    plain[layer][target.start..target.end].copy_from(bytes)
    for it in 0..3 {
      expect blocks.read("b", it, window) == plain[it][window.start..window.end]
    }
  }

  labeled =
    List.filled_by(tiny_size, at => sources[at].map(label => Run { span: span(at, at + 1), label }))
  expect blocks.gather("b", span(0, tiny_size), labeled.filter_map(it => it))
    == List.filled_by(tiny_size, at => sources[at].map(layer => plain[layer][at]) else 0)
}

test "a block keeps just what was written, and joins pieces that meet" {
  var blocks = Blocks {}
  for at in [0, 16_000, 1] { blocks.write("a", base_layer, span(at, at + 1), [9]) }
  expect blocks.rows.get(("a", 0))
    == [Piece { start: 0, bytes: [9, 9] }, Piece { start: 16_000, bytes: [9] }]
}

test "the last possible byte can be written" {
  var blocks = Blocks {}
  blocks.write("a", base_layer, span(max_length - 1, max_length), [9])
  expect blocks.read("a", base_layer, span(max_length - 2, max_length)) == [0, 9]
}
