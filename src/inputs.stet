// Inputs that many routes take.
import server/owned

// A list's `after` and `limit`, from the query string.
pub type Paging = owned.Wanted<200>

const code_characters = ascii_set_where(c => c is 'a'..='z' | '0'..='9' | '-')

// An id that people choose, and that can go in a path as it is.
pub type Code = Text where is_code(it), "must be 1 to 40 lower-case letters, digits or hyphens"

pub type Name = Text where is_name(it), "must be 1 to 200 characters, and not blank"

fn is_code(text: Str) -> Bool {
  1 <= text.size <= 40 and text.bytes.all(byte => code_characters.has(byte))
}

fn is_name(text: Str) -> Bool { not text.is_blank() and text.char_count() <= 200 }

expect is_code("north-12")
expect not is_code(each("", "North", "a/b", "a b", "é"))
expect is_name("Ålder & Co") and not is_name(" ")
