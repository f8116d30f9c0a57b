// Exact lengths, as quilters write them.
//
// A length is a whole number of ticks, so sums never round. With 400 ticks to the inch or the
// centimeter, both sixteenths and hundredths are exact.

pub const ticks_per_unit = 400

// This is far beyond any quilt. It only keeps the arithmetic on lengths from overflowing.
pub const max_units = 10_000

pub type Length = Int where 1 <= it <= max_units * ticks_per_unit

// Where each unit is used, a seam allowance is 1/4 in or 0.75 cm, quilting cotton gives strips of
// 40 in or 100 cm once its selvages are off, and shops cut it by the 1/8 yd or by 10 cm.
pub table Unit | symbol: Str | usual_seam: Length | usual_fabric_width: Length
    | shop_increment: Length | shop_symbol: Str {
  inches      | "in" | ticks_per_unit / 4     | 40 * ticks_per_unit  | 36 * ticks_per_unit / 8 | "yd"
  centimeters | "cm" | ticks_per_unit * 3 / 4 | 100 * ticks_per_unit | 10 * ticks_per_unit     | "m"
}

// Reads "2", "2.5", "1/2" or "2 1/2". Returns none for anything else, including a length that
// would have to be rounded.
pub fn parse(text: Str) -> Length? { Length(try count_parts(text, ticks_per_unit)) }

// Reads a number of yards or meters, and returns it in ticks. Yards may be in thirds too.
pub fn Unit.parse_for_shop(self, text: Str) -> Size? {
  match self {
    :inches if count_parts(text, 3) is some(feet) => feet * 12 * ticks_per_unit
    :inches => (try parse(text)) * 36
    :centimeters => (try parse(text)) * 100
  }
}

// How many equal parts a unit is divided into.
type Parts = Int where 1 <= it <= ticks_per_unit

// Reads a number as a whole count of parts, which is above 0 and up to `max_units`.
fn count_parts(text: Str, per_unit: Parts) -> Size? {
  count = match text.words().list() {
    [word] if word.has('/') => try fraction_parts(word, per_unit)
    [word] => try decimal_parts(word, per_unit)
    [whole, fraction] => try mixed_parts(whole, fraction, per_unit)
    else => return none
  }

  if 1 <= count <= max_units * per_unit { count } else { none }
}

fn digits(text: Str) -> u32? { u32.of(try text.parse_digits(10)) }

fn exact_parts(numerator: u32, denominator: u32, per_unit: Parts) -> Int? {
  scaled = Int(numerator) * per_unit
  if denominator == 0 or scaled % denominator != 0 { return none }
  scaled / denominator
}

fn fraction_parts(text: Str, per_unit: Parts) -> Int? {
  (numerator, denominator) = text.cut('/')
  exact_parts(try digits(numerator), try digits(try denominator), per_unit)
}

fn mixed_parts(whole: Str, fraction: Str, per_unit: Parts) -> Int? {
  units = try digits(whole)
  part = try fraction_parts(fraction, per_unit)
  if part >= per_unit { return none }
  Int(units) * per_unit + part
}

fn decimal_parts(text: Str, per_unit: Parts) -> Int? {
  (whole, after_point) = text.cut('.')
  places = after_point else ""
  scale = try u32.of(try 10.checked_pow(places.size))
  exact_parts(try digits("{whole}{places}"), scale, per_unit)
}

// Writes a number of ticks without its unit: as a fraction if an inch ruler shows it, and otherwise
// as a decimal.
pub fn Unit.number(self, ticks: Size) -> Text {
  whole = ticks / ticks_per_unit
  part = ticks % ticks_per_unit
  if part == 0 { return "{whole}" }

  if self is :inches and part % (ticks_per_unit / 16) == 0 {
    common = part.gcd(ticks_per_unit)
    fraction = "{part / common}/{ticks_per_unit / common}"
    return if whole == 0 { fraction } else { "{whole} {fraction}" }
  }

  "{whole}.{(part * 10_000 / ticks_per_unit).zero_pad(4)}".without_trailing_zeros()
}

// Writes a number of ticks with its unit, as in "2 1/2 in".
pub fn Unit.show(self, ticks: Size) -> Text { "{@number(ticks)} {@symbol}" }

// Writes a length of fabric in yards or meters.
pub fn Unit.show_for_shop(self, ticks: Size) -> Text {
  require ticks % @shop_increment == 0

  match self {
    :inches => "{@number(ticks / 36)} {@shop_symbol}"
    :centimeters => "{@number(ticks / 100)} {@shop_symbol}"
  }
}
