// The names that people type.
import unicode

pub type Name = Text where is_name(it), "must be 1 to 100 printable characters, and not blank"

fn is_name(text: Str) -> Bool {
  text.char_count() <= 100
    and not unicode.trim(text).is_empty()
    and not text.char_list().any(char => char.is_unsafe_to_print())
}

expect is_name("한화생명 e스포츠") and is_name("가".repeat(100))
expect not is_name("") and not is_name("\u{3000}") and not is_name("a\nb")
expect not is_name("a".repeat(101))

// These show as nothing, so nobody could type a name that has one. This isn't a rule of `Name`,
// since older brackets have such names, and still have to load.
pub fn has_invisible_char(name: Str) -> Bool {
  name.char_list().any(char => match char {
    '\u{ad}' => true                                           // the soft hyphen
    '\u{200b}' | '\u{2060}' | '\u{feff}' => true               // zero-width spaces
    '\u{115f}' | '\u{1160}' | '\u{3164}' | '\u{ffa0}' => true  // Hangul fillers
    else => false
  })
}

// What a match is called, such as "W1" or "grand-final". It goes in paths and in slots' names.
pub type Code = Text where is_code(it), "must be 1 to 32 ASCII letters, digits, - or _"

fn is_code(text: Str) -> Bool {
  1 <= text.size <= 32
    and text.bytes.all(byte => byte is 'a'..='z' | 'A'..='Z' | '0'..='9' | '-' | '_')
}

expect is_code("grand-final_2") and is_code("a".repeat(32))
expect not is_code("") and not is_code("W1.a") and not is_code("a".repeat(33))
