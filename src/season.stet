// The seasons that a notebook's entries are dated with.
import unicode

// A year's seasons have either names or numbers. The two can't be put in order with each other.
pub type Style = whole_year | named | numbered

pub type Year = Int where 0 <= it <= 9999

pub data Season {
  year: Year,
  part: Int,  // The position in the year from 1, or 0 if only the year was given.
  style: Style,
  label: Text,  // This is how the breeder wrote it.
}

// Seasons compare by this, so that "fall 2021" and "2021 autumn" are the same one.
pub fn Season.order(self) -> (Int, Int) { (@year, @part) }

// A founder with no date comes before every season.
pub fn order_of(season: Season?) -> (Int, Int) { season?.order() else (-1, 0) }

const separators = ascii_set(" -/")

// Reads "2021", "2021 spring", "Spring 2021" or "2021-2".
pub fn parse(label: Str) -> Season? {
  match label.split_in(separators).filter(word => not word.is_empty()) {
    [year] => Season { year: try parse_year(year), part: 0, style: :whole_year, label }
    [first, second] => {
      if parse_year(first) is some(year) and parse_number(second) is some(part) {
        return Season { year, part, style: :numbered, label }
      }

      (year, name) = if parse_year(first) is none { (second, first) } else { (first, second) }
      part = try position_in_year(unicode.lower(name))
      Season { year: try parse_year(year), part, style: :named, label }
    }
    else => none
  }
}

fn parse_year(word: Str) -> Year? {
  if word.size == 4 and word.parse_digits(10) is some(year) { Year.of(year) } else { none }
}

// Numbers go up to 12, so that months can serve as seasons.
fn parse_number(word: Str) -> Int? {
  if word.parse_digits(10) is some(number) and 1 <= number <= 12 { Int(number) } else { none }
}

table position_in_year(name: Str) -> Int? {
  "spring"           => 1
  "summer"           => 2
  "autumn" or "fall" => 3
  "winter"           => 4
  else               => none
}
