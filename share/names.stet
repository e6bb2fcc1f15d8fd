// The short texts that people type. A form shows the message that follows each `where`.
import unicode

pub fn fits(text: Str, max_characters: Int) -> Bool {
  not unicode.trim(text).is_empty() and text.char_count() <= max_characters
}

// What a person, a club or a season is called.
pub type Name = Text where fits(it, 40), "Enter a name of up to 40 characters."

// What a board game is called.
pub type Title = Text where fits(it, 60), "Enter the game's name, in up to 60 characters."

pub type Reason = Text where fits(it, 200), "Say why, in up to 200 characters."
