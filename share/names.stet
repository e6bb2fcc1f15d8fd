// The short texts that people type. A form shows the message that follows each `where`.
import calls
import unicode

pub fn fits(text: Str, max_characters: Int) -> Bool {
  not unicode.trim(text).is_empty() and text.char_count() <= max_characters
}

// What a person, a club or a season is called.
pub type Name = Text where fits(it, 40), "Enter a name of up to 40 characters."

// What a board game is called.
pub type Title = Text where fits(it, 60), "Enter the game's name, in up to 60 characters."

pub type Reason = Text where fits(it, 200), "Say why, in up to 200 characters."

// Those types allow a text that can't be seen, since earlier versions saved some. So a mutation
// checks each new one with these, which say what a form does of a blank one.
pub fn check_name(name: Str, field: Str = "name") {
  if is_blank(name) {
    fail calls.invalid("Enter a name of up to 40 characters.", field)
  }
}

pub fn check_title(title: Str) {
  if is_blank(title) {
    fail calls.invalid("Enter the game's name, in up to 60 characters.", "title")
  }
}

pub fn check_reason(reason: Str) {
  if is_blank(reason) {
    fail calls.invalid("Say why, in up to 200 characters.", "reason")
  }
}

// Whether it has only spaces and characters that can't be seen.
pub fn is_blank(text: Str) -> Bool { unicode.trim(without_invisibles(text)).is_empty() }

// Texts have the same key if they differ only in capitals, spacing, characters that can't be seen,
// or forms of one letter, such as a wide B.
pub fn reading_key(text: Str) -> Text {
  unicode.name_key(unicode.words(unicode.nfkc(without_invisibles(text))).join(" "))
}

fn without_invisibles(text: Str) -> Text {
  var visible = ""
  for character in text.chars {
    if not is_invisible(character) { visible.push_char(character) }
  }

  visible
}

const blank_braille_cell = '\u{2800}'

fn is_invisible(character: Char) -> Bool {
  unicode.is_default_ignorable(character)
    or character == blank_braille_cell
    or (unicode.category(character) is :control and not character.is_space())
}
