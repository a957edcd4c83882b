// Cleans up a name as it was typed, and says which names are the same.
import unicode

// Drops the direction marks and the zero-width space, which come unseen with pasted text.
pub fn without_marks(text: Str) -> Text {
  if text.is_ascii() or not text.chars.any(is_mark) { return text }
  unicode.split_where(text, is_mark).join("")
}

fn is_mark(char: Char) -> Bool { char is '\u{200e}' | '\u{200f}' | '\u{61c}' | '\u{200b}' }

// Drops any marks, trims the text, and leaves one space between its words.
pub fn tidy(text: Str) -> Text { unicode.words(without_marks(text)).join(" ") }

const dot_above = '\u{307}'

// Two tidy names match if they have the same key. Turkish pairs i with İ and ı with I, and other
// languages pair i with I, so all four are one letter.
pub fn name_key(name: Str) -> Text {
  if name.is_ascii() { return name.lower_ascii() }
  folded = unicode.name_key(name)
  if folded.chars.all(char => char != 'ı' and char != dot_above) { return folded }

  // By now İ is an i and a separate dot, with any accent that's below the letter between them.
  var key = "", is_on_i = false
  for char in unicode.nfd(folded).replace("ı", "i").chars {
    if is_on_i and char == dot_above { continue }
    is_on_i = char == 'i' or (is_on_i and can_come_before_dot(char))
    key.push_char(char)
  }

  unicode.name_key(key)
}

// Whether the character is an accent that can stand between an i and its dot. NFD puts a letter's
// accents in a fixed order, with those below it ahead of those above. The unicode package doesn't
// give that order, so this tries the character after a dot, and sees whether NFD swaps the two.
fn can_come_before_dot(char: Char) -> Bool {
  unicode.nfd("{dot_above}{char}") == "{char}{dot_above}"
}
