// The short texts that people type. A form shows the message that follows each `where`.
import calls
import json { Json }
import unicode

// What a person, a club or a season is called.
pub type Name = Text where fits(it, 40), "Enter a name of up to 40 characters."

// What a board game is called.
pub type Title = Text where fits(it, 60), "Enter the game's name, in up to 60 characters."

pub type Reason = Text where fits(it, 200), "Say why, in up to 200 characters."

pub const name_message = message_of<Name>()
const title_message = message_of<Title>()
const reason_message = message_of<Reason>()

// A `where` can't name a constant as its message, so the constants get theirs from it, at build
// time.
fn message_of<T: Json + Owned>() -> Text {
  _ = json.decode<T>(`""`) catch refusal { return "{refusal}" }
  panic("an empty text never fits")
}

// ## Blank texts
// A text is blank if it has only spaces, once the characters that can't be seen are taken out.
// Earlier versions didn't take those out, and what they saved still has to fit the types above. So
// the types only refuse the spaces, and a mutation checks the rest on each new text.

pub fn is_blank(text: Str) -> Bool { is_only_spaces(without_invisibles(text)) }

pub fn fits(text: Str, max_characters: Int) -> Bool {
  not is_only_spaces(text) and text.char_count() <= max_characters
}

fn is_only_spaces(text: Str) -> Bool { unicode.trim(text).is_empty() }

// A constant of this type is checked at build time, so the proofs know that it isn't blank.
pub type VisibleName = Name where not is_blank(it)

pub fn check_name(name: Str, field: Str = "name") { refuse_blank(name, name_message, field) }
pub fn check_title(title: Str) { refuse_blank(title, title_message, "title") }
pub fn check_reason(reason: Str) { refuse_blank(reason, reason_message, "reason") }

fn refuse_blank(text: Str, message: Str, field: Str) {
  if is_blank(text) { fail calls.invalid(message, field) }
}

// A saved text might be refused today, since an earlier version allowed it, or a member has taken a
// guest's name. That mustn't stop a form that leaves it as it is.
pub fn check_if_changed<E>(text: Str, saved: Str, check: fn(Str) fails E) {
  if text != saved { check(text) }
}

// ## Comparing texts

// Two titles are the same board game if they have the same key, which ignores capitals and spaces
// at the ends. Records, suggestions and fixes go by this, so changing it would regroup ended
// seasons.
pub fn board_game_key(title: Str) -> Text { unicode.name_key(title) }

// Texts read alike if they have the same key, which also ignores doubled spaces, characters that
// can't be seen, and forms of one letter, such as a wide B. It's for catching what a person could
// mistake: a name that's taken, or a game that's logged twice.
pub fn reading_key(text: Str) -> Text {
  unicode.name_key(unicode.words(unicode.nfkc(without_invisibles(text))).join(" "))
}

expect board_game_key(" LOST CITIES ") == board_game_key("Lost Cities")
expect board_game_key("Lost  Cities") != board_game_key("Lost Cities")
expect reading_key("Lost  Cities") == reading_key("Lost Cities")

// Names and titles are listed in the order of this key.
pub fn sorting_key(text: Str) -> Text { unicode.name_key(text) }

fn without_invisibles(text: Str) -> Text {
  var visible = ""
  for character in text.chars {
    if not is_invisible(character) { visible.push_char(character) }
  }

  visible
}

const blank_braille_cell = '\u{2800}'

fn is_invisible(character: Char) -> Bool {
  unicode.is_default_ignorable(character)
    or character == blank_braille_cell
    or (unicode.category(character) is :control and not character.is_space())
}
