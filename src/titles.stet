// What a club's board games are called, once its hosts' fixes are applied. A game keeps the title
// that its reporter typed, so a fix can be undone, and never counts as a correction.
import unicode
import ../share/names { Title }
import ./state { Fix }

// The key is a spelling's `name_key`. Those that no fix has touched are left out.
pub type Titles { by_spelling: Map<Text, Title> }

pub fn Titles.new(fixes: [Fix]) -> Titles {
  var titles = Titles { by_spelling: Map() }

  // Starting from the latest, each fix finds where the later ones have sent its new title.
  for fix in reverse fixes {
    title = titles.for_spelling(fix.to)
    titles.by_spelling[unicode.name_key(fix.from)] = title
    titles.by_spelling[unicode.name_key(fix.to)] = title
  }

  titles
}

pub fn Titles.for_spelling(self, typed: Title) -> Title {
  if @by_spelling.is_empty() { return typed }
  @by_spelling.get(unicode.name_key(typed)) else typed
}

// Every spelling that a fix has sent to a title which reads like this one.
pub fn Titles.spellings_of(self, title: Str) -> List<Text> {
  wanted = names.reading_key(title)
  @by_spelling.keys().filter(spelling => names.reading_key(@by_spelling[spelling]) == wanted)
}
