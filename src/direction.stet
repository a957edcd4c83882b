// Keeps names that are written from right to left in their places in a line of other text.

// A viewer shows two such names, and the signs between them, from right to left. That would turn
// "seed × pollen" around, so each gets Unicode's invisible left-to-right mark at both ends.
pub fn fenced(text: Str) -> Text {
  if text.chars.any(char => is_right_to_left(char)) { "\u{200e}{text}\u{200e}" } else { text }
}

// These are the blocks that Unicode keeps for such scripts.
fn is_right_to_left(char: Char) -> Bool {
  Int(char) is 0x590..=0x8ff | 0xfb1d..=0xfdff | 0xfe70..=0xfefc | 0x10800..=0x10fff
    | 0x1e800..=0x1efff
}
