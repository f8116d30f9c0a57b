// Reads a design from its text, which has one setting on each line. README.md lists the settings.
import colors
import ./design { Count, Design, Fabric, FabricIndex, Stock, find_letter, max_fabrics }
import ./length { Length, Unit, max_units }

// The line is none if the mistake is something that's missing.
pub data Mistake { line: Size?, message: Text }

Mistake is Shown {
  fn text(self) -> Text {
    if @line is some(line) { "line {line}: {@message}" } else { @message }
  }
}

table Key      | word: Str {
  units        | "units"
  width        | "width"
  strip        | "strip"
  widths       | "widths"
  steps        | "steps"
  turn         | "turn"
  seam         | "seam"
  fabric_width | "fabric-width"
  fabric       | "fabric"
  tube         | "tube"
  tubes        | "tubes"
  have         | "have"
  extra        | "extra"
}

data Setting { line: Size, key: Key, value: Text }

fn Setting.mistake(self, message: Str) -> Mistake { Mistake { line: @line, message } }

pub fn parse(text: Str) -> Design {
  settings = read_settings(text)
  unit = if find(settings, :units) is some(given) { given.unit() } else { Unit.inches }
  seam = find(settings, :seam)?.length() else unit.usual_seam
  fabric_width = find(settings, :fabric_width)?.length() else unit.usual_fabric_width
  may_turn = find(settings, :turn)?.yes_or_no() else false
  max_tubes = find(settings, :tubes)?.tubes()
  extra = find(settings, :extra)?.length()

  var fabrics = read_fabrics(settings)
  read_stocks(settings, unit, edit fabrics)
  tube = read_tube(settings, fabrics)
  (min_step, max_step) = required(settings, :steps).steps(tube.size)

  widths_setting = required(settings, :widths)
  widths = widths_setting.widths(unit)
  if widths.first_where(width => width + 2 * seam > fabric_width) is some(too_wide) {
    fail widths_setting.mistake(
      "a ring for a column of {unit.show(too_wide)} can't be cut from fabric that's "
        + "{unit.show(fabric_width)} wide"
    )
  }

  // allow(slow-guard): a design is checked just once, here.
  Design {
    unit,
    fabrics,
    tube,
    strip_height: required(settings, :strip).length(),
    seam,
    fabric_width,
    quilt_width: required(settings, :width).length(),
    widths,
    min_step,
    max_step,
    may_turn,
    max_tubes,
    extra,
  }
}

fn read_settings(text: Str) -> List<Setting> {
  var settings = List<Setting>()
  for index, raw_line in text.trim_prefix("\u{feff}").lines() {
    line = index + 1
    words = raw_line.words().list()
    [word, ..] = words else continue
    if word.starts_with("#") { continue }

    key = Key.all.first_where(each_key => each_key.word == word) else {
      known = Key.all.map(each_key => each_key.word).join(", ")
      fail Mistake { line, message: "'{word}' isn't a setting. The settings are {known}" }
    }

    if key is not :fabric | :have and find(settings, key) is some(earlier) {
      fail Mistake { line, message: "'{word}' was already set on line {earlier.line}" }
    }

    settings.push(Setting { line, key, value: words[1..].join(" ") })
  }

  settings
}

fn find(settings: [Setting], key: Key) -> read Setting? {
  settings.first_where(setting => setting.key == key)
}

fn required(settings: [Setting], key: Key) -> read Setting {
  find(settings, key) else fail Mistake { line: none, message: "there's no '{key.word}' line" }
}

fn Setting.unit(self) -> Unit {
  Unit.all.first_where(unit => unit.symbol == @value) else fail @mistake("expected 'in' or 'cm'")
}

fn Setting.yes_or_no(self) -> Bool {
  match @value {
    "yes" => true
    "no" => false
    else => fail @mistake("expected 'yes' or 'no'")
  }
}

fn Setting.length(self) -> Length { @length_in(@value) }

fn Setting.length_in(self, text: Str) -> Length { length.parse(text) else fail @not_a_length(text) }

fn Setting.not_a_length(self, text: Str) -> Mistake {
  @mistake(
    "'{text}' isn't a length. Write one like 2, 2.5 or 2 1/2, in sixteenths or hundredths, above 0 "
      + "and up to {max_units}"
  )
}

fn Setting.tubes(self) -> Count { @count_in(@value, "tubes") }

fn Setting.count_in(self, text: Str, things: Str) -> Count {
  if text.parse_digits(10) is some(count) and count >= 1 { return count }
  fail @mistake("expected a whole number of {things}, from 1")
}

// Reads "1 to 2". No two seams are more than half the tube apart, so a larger limit means the same.
fn Setting.steps(self, strips: Size) -> (Size, Size) {
  form = "expected the smallest step and the largest, such as '1 to 2'"
  [low_word, "to", high_word] = @value.words().list() else fail @mistake(form)
  (some(low), some(high)) = (low_word.to_int(), high_word.to_int()) else fail @mistake(form)
  if not (0 <= low <= high) { fail @mistake(form) }
  if low > strips / 2 {
    fail @mistake("a tube of {strips} strips has no step above {strips / 2}")
  }

  (low, min(high, strips / 2))
}

// Reads "1/2, 1 to 3 by 1/4". The comma needs its space, so that 1,5 isn't taken for two widths.
fn Setting.widths(self, unit: Unit) -> List<Length> {
  // Ranges may overlap, so listing each in full could take any amount of memory.
  var is_allowed = List<Bool>()
  for item in @value.split_text(", ") {
    (low, high, increment) = @range_in(item, unit)
    is_allowed.grow_to(high + 1, false)
    for width in low..=high by increment { is_allowed[width] = true }
  }

  var widths = List<Length>()
  for width in 1..is_allowed.size {
    if is_allowed[width] { widths.push(width) }
  }

  widths
}

// Returns the lowest width, the highest and the increment. A lone width is a range of one.
fn Setting.range_in(self, item: Str, unit: Unit) -> (Length, Length, Length) {
  (first, some(rest)) = item.cut_text(" to ") else {
    width = @length_in(item)
    return (width, width, 1)
  }

  form = "expected a rising range, such as '1 to 3 by 1/4'"
  (last, some(step)) = rest.cut_text(" by ") else fail @mistake(form)
  (low, high) = (@length_in(first), @length_in(last))
  if low > high { fail @mistake(form) }

  increment = @length_in(step)
  reached = high - (high - low) % increment
  if reached != high {
    fail @mistake(
      "'{item}' doesn't land on its end. The last width that it reaches is {unit.show(reached)}"
    )
  }

  (low, high, increment)
}

// Reads "N #1b2a49 Midnight blue".
fn Setting.fabric(self) -> Fabric {
  words = @value.words().list()
  name_start = end_of_color(words)
  if words.size <= name_start
      or words[0].size != 1
      or not (words[0][0].is_letter() or words[0][0].is_digit()) {
    fail @mistake("expected a letter or digit, a color and a name, such as 'N #1b2a49 Midnight'")
  }

  css = words[1..name_start].join(" ")
  if colors.parse(css) is some(color) and color.alpha() == 255 {
    return Fabric { letter: Char(words[0][0]), color, name: words[name_start..].join(" ") }
  }

  fail @mistake("'{css}' isn't a solid color, such as #1b2a49 or navy")
}

// A color is the word after the letter. One such as "rgb(27, 42, 73)" runs on until it's closed.
fn end_of_color(words: [Str]) -> Size {
  if words.get(1)?.has('(') == true and words[1..].find_where(word => word.has(')')) is some(last) {
    return last + 2
  }

  2
}

fn read_fabrics(settings: [Setting]) -> List<Fabric> {
  _ = required(settings, :fabric)
  var fabrics = List<Fabric>()
  for setting in settings {
    if setting.key is not :fabric { continue }
    if fabrics.size == max_fabrics {
      fail setting.mistake("a quilt has at most {max_fabrics} fabrics")
    }

    fabric = setting.fabric()
    if find_letter(fabrics, fabric.letter) is not none {
      fail setting.mistake("another fabric has the letter {fabric.letter}")
    }

    fabrics.push(fabric)
  }

  fabrics
}

// Reads "N 1/2 yd" or "W 6 strips".
fn Setting.stock(self, unit: Unit) -> (Char, Stock) {
  form = "expected a letter, an amount, and '{unit.symbol}', '{unit.shop_symbol}' or 'strips', "
    + "such as 'N 2 {unit.shop_symbol}'"
  (first, some(rest)) = @value.cut(' ') else fail @mistake(form)
  (amount, some(last)) = rest.cut_last(' ') else fail @mistake(form)
  [letter] = first.char_list() else fail @mistake(form)

  if last is "strip" | "strips" { return (letter, :strips(@count_in(amount, "strips"))) }
  if last == unit.symbol { return (letter, :length(@length_in(amount))) }
  if last != unit.shop_symbol { fail @mistake(form) }
  (letter, :length(unit.parse_for_shop(amount) else fail @not_a_length(amount)))
}

fn read_stocks(settings: [Setting], unit: Unit, edit fabrics: [Fabric]) {
  for setting in settings {
    if setting.key is not :have { continue }

    (letter, stock) = setting.stock(unit)
    index =
      find_letter(fabrics, letter) else fail setting.mistake("no fabric has the letter {letter}")
    if fabrics[index].stock is not none {
      fail setting.mistake("another 'have' line has the letter {letter}")
    }

    fabrics[index].stock = stock
  }
}

// Without a tube line, the tube has one strip of each fabric, in the order that they're listed.
fn read_tube(settings: [Setting], fabrics: [Fabric]) -> List<FabricIndex> {
  given = find(settings, :tube)
  var tube = List<FabricIndex>()
  if given is some(setting) {
    for letter in setting.value.chars {
      if letter == ' ' { continue }
      tube.push(
        find_letter(fabrics, letter) else fail setting.mistake("no fabric has the letter {letter}")
      )
    }
  } else {
    tube = List.filled_by(fabrics.size, index => u8(index))
  }

  if tube.size < 2 {
    fail Mistake { line: given?.line, message: "a tube needs at least two strips" }
  }

  tube
}
