// Inputs that many routes take.
import server/owned

// A list's `after` and `limit`, from the query string.
pub type Paging = owned.Wanted<200>

const code_characters = ascii_set_where(c => c is 'a'..='z' | '0'..='9' | '-')

// An id that people choose, and that can go in a path as it is.
pub type Code = Text where is_code(it), "must be 1 to 40 lower-case letters, digits or hyphens"

pub type Name = Text where is_prose(it, 200), "must be 1 to 200 characters, and not blank"
pub type Remark = Text where is_prose(it, 2000), "must be 1 to 2000 characters, and not blank"

fn is_code(text: Str) -> Bool {
  1 <= text.size <= 40 and text.bytes.all(byte => code_characters.has(byte))
}

fn is_prose(text: Str, most: Int) -> Bool { not text.is_blank() and text.char_count() <= most }

expect is_code("north-12") and is_code("a".repeat(40)) and not is_code("a".repeat(41))
expect not is_code(each("", "North", "a/b", "a b", "é"))
expect is_prose("Ålder & Co", 10) and not is_prose("Ålder & Co", 9) and not is_prose(" ", 10)
