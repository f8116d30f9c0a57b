import random
import tasks
import ./samples { inch, small_design }

const small = """
  # Comments and blank lines are skipped.

  width 6
  strip 2
  widths 1 to 3 by 1
  steps 1 to 2
  fabric K black Black
  fabric B #00f Blue
  fabric G #00a000 Green
  fabric W white White
  fabric Y #ffdc00 Yellow
  fabric R #dc0000 Red
  """

// Reads the small design, with this as line 1 in place of any other line for that setting.
fn parse_with(line: Str) -> Design {
  key = line.cut(' ').0
  others = small.lines().filter(other => key == "fabric" or not other.starts_with("{key} "))
  parse("{line}\n{others.join("\n")}")
}

fn mistake_in(line: Str) -> Text {
  _ = parse_with(line) catch mistake { return "{mistake}" }
  "no mistake"
}

test "a design with only the required settings" { expect parse(small) == small_design() }

test "a file from Windows, with tabs" {
  expect parse("\u{feff}" + small.replace("\n", "\r\n").replace(" ", "\t")) == small_design()
}

test "the optional settings" {
  expect parse_with("turn yes").may_turn and not parse_with("turn no").may_turn
  expect parse_with("seam 3/8").seam == 150
  expect parse_with("fabric-width 20 1/2").fabric_width == 8200
  expect parse_with("tube KBW WBK R").tube == [0, 1, 3, 3, 1, 0, 5]
  expect parse_with("fabric 7 teal Deep  sea").fabrics[0].name == "Deep sea"
}

test "centimeters have their own defaults" {
  design = parse_with("units cm")
  expect design.unit.show(design.seam) == "0.75 cm"
  expect design.unit.show(design.fabric_width) == "100 cm"
}

test "widths are lengths and ranges, in any order" {
  expect parse_with("widths 3, 1 1/2, 1 to 2 by 1/2").widths == [400, 600, 800, 1200]
  expect parse_with("widths 39 1/2").widths == [40 * inch - inch / 2]
}

fn widths_in(items: [Text], memory: Size) -> List<Length> {
  setting = Setting { line: 1, key: :widths, value: items.join(", ") }
  tasks.isolated(limits: tasks.Limits { memory }, () => setting.widths(:inches))
}

test "a range that's repeated takes no more memory" {
  expect widths_in(List.filled(20, "0.0025 to 10000 by 0.0025"), 128 << 20).size == 4_000_000
}

test "the widths are those in any range, in memory that doesn't grow with the ranges" (seed: u32) {
  var rng = random.new(seed)
  ranges = List.filled_by(1 + rng.below(100), _ => {
    (low, by) = (1 + rng.below(2000), 1 + (rng.below(64) >> rng.below(12)))
    (low, low + rng.below(2000) / by * by, by)
  })

  items = ranges.map(((low, high, by)) => "{low}/400 to {high}/400 by {by}/400")
  expected = List.filled_by(4000, width => width).filter(width => {
    ranges.any(((low, high, by)) => low <= width <= high and (width - low) % by == 0)
  })

  expect widths_in(items, 256 << 10).map(width => Int(width)) == expected
}

test "a range gives both of its ends, or is refused with the last width that it reaches" (
  seed: u32,
) {
  var rng = random.new(seed)
  unit = Unit.all[rng.below(2)]
  (low, increment) = (1 + rng.below(2000), 1 + rng.below(1 << rng.below(11)))
  reached = List.filled_by(1 + rng.below(8), step => low + step * increment)
  last = reached[reached.size - 1]
  high = last + rng.below(2) * rng.below(increment)

  range = "{unit.number(low)} to {unit.number(high)} by {unit.number(increment)}"
  lines = "widths {range}\nunits {unit.symbol}"
  if high == last {
    expect parse_with(lines).widths.map(width => Int(width)) == reached
  } else {
    expect mistake_in(lines).starts_with("line 1: '{range}' ")
    expect mistake_in(lines).ends_with(" is {unit.show(last)}")
  }
}

test "a step limit beyond half the tube is no limit" {
  expect parse_with("steps 0 to 99").max_step == 3
}

test "each mistake is explained" {
  expect mistake_in("height 3").starts_with("line 1: 'height' isn't a setting")
  expect mistake_in("seam 1\nseam 2") == "line 2: 'seam' was already set on line 1"
  expect mistake_in("units feet") == "line 1: expected 'in' or 'cm'"
  expect mistake_in("turn") == "line 1: expected 'yes' or 'no'"
  expect mistake_in("strip 1/3").starts_with("line 1: '1/3' isn't a length")
  expect mistake_in("widths 1,5").starts_with("line 1: '1,5' isn't a length")
  expect mistake_in(each("widths 1 to 3", "widths 3 to 1 by 1")).contains("expected a rising range")
  expect mistake_in("widths 3, 1 to 2.2 by 1/2")
    == "line 1: '1 to 2.2 by 1/2' doesn't land on its end. The last width that it reaches is 2 in"
  expect mistake_in("widths 1, 39 3/4")
    == "line 1: a ring for a column of 39 3/4 in can't be cut from fabric that's 40 in wide"
  expect mistake_in("steps 4 to 5") == "line 1: a tube of 6 strips has no step above 3"
  expect mistake_in("tube KBX") == "line 1: no fabric has the letter X"
  expect mistake_in("tube K") == "line 1: a tube needs at least two strips"
  expect mistake_in("fabric K gray Slate") == "line 8: another fabric has the letter K"
}

test "steps are two whole numbers, the smaller first" {
  line = each("steps 2", "steps 2 to 1", "steps -1 to 1", "steps 0 to 1.5")
  expect mistake_in(line).starts_with("line 1: expected the smallest step")
}

test "a fabric has a letter, a solid color and a name" {
  expect mistake_in(each("fabric X red", "fabric XY red Red", "fabric . red Red"))
    .contains("a letter")
  expect mistake_in(each("fabric X rde Red", "fabric X #ff000080 Red")).contains("a solid color")
}

test "a color may have spaces" {
  expect parse_with("fabric N rgb(43, 27, 69) Night sky").fabrics[0]
    == Fabric { letter: 'N', color: colors.rgb(43, 27, 69), name: "Night sky" }
}

test "a fabric has the color that CSS means, and then all of its name" (a: u8, b: u8, c: u8) {
  css = each(
    "#{a.hex(2)}{b.hex(2)}{c.hex(2)}",
    "rgb({a},{b},{c})",
    "rgb( {a} , {b} , {c} )",
    "rgba({a}, {b}, {c}, 1)",
    "hsl({a} {b % 101}% {c % 101}% / 100%)",
    "oklch({a % 101}% 0.{b} {c})",
  )

  name = each("Night", "Night sky (2)", "(Old)")
  fabric = parse_with("fabric N {css} {name}").fabrics[0]
  expect colors.parse(css) == fabric.color and fabric.name == name
  expect mistake_in("fabric N {css}").contains("a color and a name")
}

test "the most tubes are a whole number, given once" {
  expect parse_with("tubes 2").max_tubes == 2
  expect mistake_in(each("tubes", "tubes 0", "tubes -1", "tubes +1", "tubes 1.5", "tubes 2 3"))
    == "line 1: expected a whole number of tubes, from 1"
  expect mistake_in("tubes 2\ntubes 2") == "line 2: 'tubes' was already set on line 1"
}

// The lines come before the fabric's own.
fn stock_of_blue(lines: Str) -> Stock? { parse_with(lines).fabrics[1].stock }

test "what I have is a length or some strips" {
  expect stock_of_blue(each("have B 1/2 yd", "have B 18 in")) == :length(18 * inch)
  expect stock_of_blue("have B 1 2/3 yd") == :length(60 * inch)
  expect stock_of_blue(each("have B 0.25 m\nunits cm", "have B 25 cm\nunits cm")) == :length(10_000)
  expect stock_of_blue("have K 1 strip\nhave B 6 strips") == :strips(6)
  expect stock_of_blue("have K 1 strip") is none
}

test "each mistake in what I have is explained" {
  line =
    each("have", "have B", "have B 2", "have B 2in", "have B 1 m", "have B 2 cm", "have BK 1 yd")
  expect mistake_in(line)
    == "line 1: expected a letter, an amount, and 'in', 'yd' or 'strips', such as 'N 2 yd'"
  expect mistake_in("units cm\nhave B 1 yd").starts_with("line 2: expected a letter, an amount")
  expect mistake_in(each("have B 0 yd", "have B 1/3 in", "have B 1/3 m\nunits cm"))
    .contains("isn't a length")
  expect mistake_in(each("have B 0 strips", "have B 1 1/2 strips"))
    == "line 1: expected a whole number of strips, from 1"
  expect mistake_in("have b 1 yd") == "line 1: no fabric has the letter b"
  expect mistake_in("tube KW\nhave B 1 yd\nhave B 2 strips")
    == "line 3: another 'have' line has the letter B"
}

test "the extra is a length, given once" {
  expect parse_with(each("extra 4 1/2", "extra 4.5")).extra == 4 * inch + inch / 2
  line = each("extra", "extra 0", "extra -1", "extra 5%", "extra 4 in", "extra 1/3", "extra 10001")
  expect mistake_in(line).starts_with("line 1: ") and mistake_in(line).contains("isn't a length")
  expect mistake_in("extra 2\nextra 2") == "line 2: 'extra' was already set on line 1"
}

test "each required setting is missed" {
  key = each("width", "strip", "widths", "steps", "fabric")
  text = small.lines().filter(line => not line.starts_with("{key} ")).join("\n")
  expect parse(text) fails Mistake { line: none, .. }
}

test "sixteen fabrics are allowed, and no more" {
  ten_more = List.filled_by(10, digit => "fabric {digit} gray Gray").join("\n")
  expect parse("{small}\n{ten_more}").fabrics.size == 16
  expect parse("{small}\n{ten_more}\nfabric X red Red") fails Mistake { line: some(23), .. }
}

test "no line makes it panic" (key: Key, value: Text) { _ = mistake_in("{key.word} {value}") }
