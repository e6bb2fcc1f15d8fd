// The short texts that people type. A form shows the message that follows each `where`.
import unicode

pub fn fits(text: Str, max_characters: Int) -> Bool {
  not unicode.trim(text).is_empty() and text.char_count() <= max_characters
}

// What a person, a club or a season is called.
pub type Name = Text where fits(it, 40), "Enter a name of up to 40 characters."
