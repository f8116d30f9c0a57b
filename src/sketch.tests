import random
import tasks
import ./picture { transparent }
import ./samples { pixel_at, small_design }

fn read(text: Str) -> Picture { parse(text, small_design().fabrics) }

test "each letter is a pixel of its fabric's color" {
  picture = read(each("KB.\nWWR", "\u{feff}\r\n  KB. \r\n  WWR\r\n\r\n"))
  expect picture.width == 3 and picture.height == 2
  expect pixel_at(picture, 1, 0) == [0, 0, 255, 255]
  expect pixel_at(picture, 2, 0) == transparent
  expect pixel_at(picture, 2, 1) == [220, 0, 0, 255]
}

test "each mistake has its line" {
  expect read(each("", " \n")) fails :empty
  expect read(each("KK\n\nK", "KK\nKK\nKKK")) fails :uneven(3)
  expect read(each("KK\n KK", " KK\nKK", " KK\n\tKK", "KK\n K", "KK\n Kk")) fails :misaligned(2)
  expect read("KK\nKk") fails :unknown_letter(2, 'k')
  expect read("KK\nKKé") fails :unknown_letter(2, 'é')
  expect read("K K") fails :unknown_letter(1, ' ')
}

fn random_text(edit rng: random.Rng, size: Size, choices: Str) -> Text {
  var text = ""
  for _ in 0..size { text.push_char(Char(choices[rng.below(choices.size)])) }
  text
}

// The rows are equally long. Most have the same margin, and each may be followed by a blank line.
fn random_page(edit rng: random.Rng) -> Text {
  (width, margin) = (1 + rng.below(4), random_text(edit rng, rng.below(3), " \t"))
  var page = ""
  for _ in 0..1 + rng.below(5) {
    page += ["", "", "\r", "\u{c}"][rng.below(4)]
    page += if rng.below(4) == 0 { random_text(edit rng, rng.below(3), " \t") } else { margin }
    page += random_text(edit rng, width, "KW.")
    for _ in 0..1 + rng.below(2) { page += random_text(edit rng, rng.below(3), " \t\r") + "\n" }
  }

  page
}

// Returns the column in which a line's first letter shows.
fn first_column(line: Str, tab_width: Size) -> Size? {
  var column: Size = 0
  for char in line.chars {
    match char {
      ' ' => column += 1
      '\t' => column = (column + 1).round_up(tab_width)
      '\r' | '\u{c}' => {}
      else => return column
    }
  }

  none
}

test "a sketch is read just if its rows line up, however wide a tab is" (seed: u32) {
  var rng = random.new(seed)
  page = random_page(edit rng)
  is_lined_up = [1, 2, 4, 8].all(tab_width => {
    columns = page.split('\n').filter_map(line => first_column(line, tab_width))
    columns.min() == columns.max()
  })

  picture = read(page) catch _ {
    expect not is_lined_up
    return
  }

  expect is_lined_up and picture == read(page.words().list().join("\n"))
}

test "a byte is a stray if no sketch could have it" {
  fabrics = small_design().fabrics
  for byte in 0..256 {
    bytes = concat(["\u{feff}K", [u8(byte)]])
    is_sketch = if bytes.utf8() is some(text) {
      (parse(text, fabrics).width > 0) catch _ { false }
    } else {
      false
    }

    expect find_stray(bytes, 0, fabrics) == if is_sketch { 5 } else { 4 }
  }
}

fn read_in_memory(text: Str, memory: Size) -> Picture {
  tasks.isolated(limits: tasks.Limits { memory }, () => read(text))
}

test "blank lines take no more memory than letters do" {
  expect read_in_memory("\n".repeat(100_000) + "K", 1 << 20).height == 1
}

test "a sketch of any shape takes memory just for its pixels" (seed: u32) {
  var rng = random.new(seed)
  width = 1 + rng.below(1 << rng.below(12))
  row = " ".repeat(rng.below(2))
    + "K".repeat(width)
    + ["\n", "\r\n"][rng.below(2)].repeat(1 + rng.below(3))
  height = 50_000 / row.size
  picture = read_in_memory(row.repeat(height), 6 * 50_000)
  expect picture.width == width and picture.height == height
}
