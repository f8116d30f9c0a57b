// test/oversized.py tries files that are long enough to be cut or refused.
import ./png_writer { signature }
import ./samples { small_design }

fn gather_in_pieces(file: [u8], size: Size) -> Contents {
  var pieces = file.chunks(size).map(piece => copy piece).reversed()
  gather(small_design().fabrics, () => pieces.pop())
}

test "a file's contents are the same whether it comes whole or in pieces" {
  png = concat([signature, [0xff, 0]])
  (file, expected) = each(
    (copy png, Contents.whole_png(png)),
    (concat(["KB\n.W\n"]), Contents.text("KB\n.W\n")),
    (concat(["na\u{ef}ve"]), Contents.text("na\u{ef}ve")),
    (List<u8>(), Contents.text("")),
  )

  expect Contents.of(file) == expected and gather_in_pieces(file, each(1, 3, 100)) == expected
}

test "a file that's neither a PNG nor text is refused" {
  file = copy signature[..7]
  expect Contents.of(file) fails :not_a_picture
  expect gather_in_pieces(file, 2) fails :not_a_picture
}
