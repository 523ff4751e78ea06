// Lengths along a pipe are whole numbers, so that they add up exactly. A person works in
// sixteenths of an inch. A curve needs something finer, and is counted in ticks, of which an inch
// has ten thousand.

pub const ticks_per_sixteenth = 625
pub const ticks_per_inch = 10_000

// Conduit comes in sticks of ten feet.
pub const stick_length = 120 * 16

// A place on a stick, or the length of a piece of one.
pub type Sixteenths = Int where 0 <= it <= stick_length

pub fn to_ticks(sixteenths: Sixteenths) -> Int { sixteenths * ticks_per_sixteenth }

pub fn from_ticks(ticks: Int) -> F64 { F64(ticks) / F64(ticks_per_inch) }

pub fn nearest_sixteenth(ticks: Int) -> Int {
  (ticks + ticks_per_sixteenth / 2).floor_div(ticks_per_sixteenth)
}

pub fn to_sixteenths(inches: F64) -> Int { (inches * 16.0).round().to_int_clamped() }

// A line that ended between the inches and their fraction would read as another length.
const no_break_space = "\u{a0}"

// Writes a length as it's read from a tape, as in 7 3/8", so that it stays on one line. The sign is
// left out.
pub fn show(sixteenths: Int) -> Text {
  (whole, part) = (sixteenths.abs() / 16, sixteenths.abs() % 16)
  if part == 0 { return "{whole}\"" }
  common = part.gcd(16)
  fraction = "{part / common}/{16 / common}\""
  if whole == 0 { fraction } else { "{whole}{no_break_space}{fraction}" }
}

// Keeps each length on one line, in words that were written by hand.
pub fn unbroken(prose: Str) -> Text {
  var text = "", follows_number = false
  for i, word in prose.split(' ').list() {
    (above, below) = word.cut('/')
    is_fraction = below is not none and above.parse_digits(10) is not none
    if i > 0 {
      text.add(if is_fraction and follows_number { no_break_space } else { " " })
    }

    text.add(word)
    follows_number = word.parse_digits(10) is not none
  }

  text
}

// The same words with ordinary spaces, for where they aren't laid out in lines.
pub fn plain(text: Str) -> Text { text.replace(no_break_space, " ") }

// Reads "7 3/8", "7-3/8", "3/8" or "7.375", to the nearest sixteenth. It may have been copied from
// the page.
pub fn parse(text: Str) -> Sixteenths? {
  trimmed = plain(text).trim()
  bare = (trimmed.strip_suffix("\"") else trimmed).trim()
  inches = match bare.cut(if bare.has('-') { '-' } else { ' ' }) {
    (whole, some(part)) => F64(try whole.parse_digits(10)) + (try parse_fraction(part.trim()))
    (single, none) => try (parse_fraction(single) else single.to_float())
  }

  Sixteenths.of(to_sixteenths(inches))
}

fn parse_fraction(text: Str) -> F64? {
  (above, some(below)) = text.cut('/') else return none
  (numerator, denominator) = (try above.parse_digits(10), try below.parse_digits(10))

  // "73/8" is far likelier to be 7 3/8 without its space than to mean 9 1/8.
  if numerator >= denominator { return none }
  F64(numerator) / F64(denominator)
}
