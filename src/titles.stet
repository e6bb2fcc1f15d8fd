// What a club's board games are called, once its hosts' fixes are applied. A game keeps the title
// that its reporter typed, so a fix can be undone, and never counts as a correction.
import unicode
import ../share/names { Title }
import ./state { Fix }

// The key is a spelling's `board_game_key`. Those that no fix has touched are left out.
pub type Titles { by_spelling: Map<Text, Title> }

// What the rules say. Each fix in turn gives its new title to the board game that it was made for,
// and to any that already had that title. The spec functions don't call `board_game_key`, so that a
// slip in it can't change both them and the code.
spec fn title_after(fixes: [Fix], title: Title) -> Title {
  fix = fixes.first() else return title
  key = unicode.name_key(title)
  is_renamed = key == unicode.name_key(fix.from) or key == unicode.name_key(fix.to)
  title_after(fixes[1..], if is_renamed { fix.to } else { title })
}

spec fn Titles.title_for(self, typed: Title) -> Title {
  @by_spelling.get(unicode.name_key(typed)) else typed
}

pub fn Titles.new(fixes: [Fix]) -> Titles {
  claim every typed: Title { result.title_for(typed) == title_after(fixes, typed) }

  var titles = Titles { by_spelling: Map() }

  // Starting from the latest, each fix finds where the later ones have sent its new title.
  for at, fix in reverse fixes {
    invariant every typed: Title { titles.title_for(typed) == title_after(fixes[at..], typed) }

    title = titles.for_spelling(fix.to)
    titles.by_spelling[names.board_game_key(fix.from)] = title
    titles.by_spelling[names.board_game_key(fix.to)] = title
  }

  titles
}

pub fn Titles.for_spelling(self, typed: Title) -> Title {
  claim result == @title_for(typed)

  if @by_spelling.is_empty() { return typed }
  @by_spelling.get(names.board_game_key(typed)) else typed
}

// Every spelling that a fix has sent to a title which reads like this one.
pub fn Titles.spellings_of(self, title: Str) -> List<Text> {
  wanted = names.reading_key(title)
  @by_spelling.keys().filter(spelling => names.reading_key(@by_spelling[spelling]) == wanted)
}
