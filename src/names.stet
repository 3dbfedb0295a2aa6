// The names that people type.
import unicode

pub type Name = Text where is_name(it), "must be 1 to 100 printable characters, and not blank"

fn is_name(text: Str) -> Bool {
  text.char_count() <= 100
    and not unicode.trim(text).is_empty()
    and not text.char_list().any(char => char.is_unsafe_to_print())
}

expect is_name("한화생명 e스포츠") and is_name("가".repeat(100))
expect not is_name("") and not is_name("\u{3000}") and not is_name("a\nb")
expect not is_name("a".repeat(101))
