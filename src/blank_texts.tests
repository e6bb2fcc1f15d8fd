// Names, titles and reasons that can't be seen. test/invisible_texts.py has those that are already
// saved.
import calls { Edit }
import test_tabs { css }
import server/scenarios { anonymous, wait }
import ../share/names
import ./account { joined }
import ./clubs
import ./fixes
import ./friends { Friends }
import ./guests
import ./main { play }
import ./reporting { fill_in }
import ./roster
import ./seasons { Settings }

with scenarios

const no_name = "Enter a name of up to 40 characters."
const no_title = "Enter the game's name, in up to 60 characters."
const no_reason = "Say why, in up to 200 characters."

// Everywhere that someone gives such a text.
table Use     | refusal: Str {
  account     | no_name
  joining     | no_name
  member      | no_name
  new_guest   | no_name
  guest       | no_name
  new_club    | no_name
  club        | no_name
  season      | no_name
  next_season | no_name
  new_game    | no_title
  correction  | no_title
  fix         | no_title
  objection   | no_reason
  strike      | no_reason
}

// Ann hosts the club, which has the guest Flo, and a game of Azul that Bo has logged.
fn give(use: Use, text: Str) {
  club = Friends()
  (flo, game) = (club.add_guest("Flo"), club.log("Azul", 30, "Bo Cy"))
  Friends { id, ann, cy, .. } = club
  match use {
    :account => anonymous().send(Server.account.join(text, "ed@example.com", "a-password", none))
    :joining => joined("Ed").send(Server.roster.join(id, club.code(), text))
    :member => _ = cy.send(Server.roster.rename(id, Edit.of("Cy", text)))
    :new_guest => _ = club.add_guest(text)
    :guest => _ = ann.send(Server.guests.rename(id, flo, Edit.of("Flo", text)))
    :new_club => _ = ann.send(Server.clubs.start(text))
    :club => _ = ann.send(Server.clubs.rename(id, Edit.of("Meeples", text)))
    :season => {
      was = Settings { name: "Season 1", cap: 8 }
      _ = ann.send(Server.seasons.update(id, 1, Edit.of(was, Settings { ..was, name: text })))
    }
    :next_season => club.end_season(text)
    :new_game => _ = club.log(text, 30, "Bo Cy")
    :correction => club.correct(game, text, 30, "Bo Cy")
    :fix => _ = ann.send(Server.fixes.add(id, game, Edit.of("Azul", text)))
    :objection => club.object("Cy", game, text)
    :strike => club.strike(game, text)
  }
}

test "a name, a title or a reason that can't be seen is refused as a blank one is" {
  (use, text) = (each(Use.all), each("\u{200b}", " \u{2800} "))
  play(() => { expect give(use, text) fails e and e.message == use.refusal })
}

test "one that has anything to see is accepted" {
  (use, text) = (each(Use.all), each("🎲", "Azul\u{200b}"))
  play(() => give(use, text))
}

test "every kind of space and invisible character is blank, however they're mixed" {
  unseen = [
    " ",
    "\t",
    "\n",
    "\u{7}",
    "\u{85}",
    "\u{a0}",
    "\u{ad}",
    "\u{200b}",
    "\u{200d}",
    "\u{2028}",
    "\u{202e}",
    "\u{2800}",
    "\u{3000}",
    "\u{3164}",
    "\u{fe0f}",
    "\u{feff}",
    "\u{e0041}",
  ]
  for first in unseen {
    for second in unseen {
      expect names.is_blank("{first}{second}{first}")
      expect ["a", ".", "🎲", "\u{2801}"].all(seen => not names.is_blank("{first}{seen}{second}"))
    }
  }
}

test "a blank Braille cell doesn't make a name different" {
  play(() => {
    club = Friends()
    taken = "Someone in this club has that name. Try adding an initial."
    expect club.cy.send(Server.roster.rename(club.id, Edit.of("Cy", "Bo\u{2800}"))) fails e
      and e.message == taken
    expect club.add_guest("Bo\u{2800}") fails e and e.message == taken
  })
}

test "each form says the same of an invisible text as of a blank one" with test_tabs {
  set_time_limit(2m)
  play(() => {
    club = Friends()
    (_, game) = (club.add_guest("Flo"), club.log("Azul", 30, "Bo Ann"))
    forms: List<(Text, List<Text>, Text, Text)> = [
      ("/members", [], "Your name in this club", "Save your name"),
      ("/members", [], "Club name", "Save the club's name"),
      ("/seasons", [], "Season name", "Save"),
      ("/seasons", ["End the season"], "Next season's name", "End it and start the next"),
      ("/games/{game}", ["More for Azul", "Fix its spelling"], "The right title", "Fix it"),
      ("/games/{game}", ["More for Azul", "Object to it"], "Reason", "Object"),
      ("/log", ["Add Ann", "Add Bo"], "Game", "Log this game"),
    ]

    (screen, clicks, field, button) = each(forms)
    tab = club.open("Ann", screen)
    for label in clicks { tab.click(label) }
    if screen == "/log" { tab.type("Length in minutes", "30") }

    // The server can't name the field of a form that edits just one text, so its refusal goes at
    // the end.
    message = css(if screen == "/members" { ".field-error, .form-error" } else { ".field-error" })
    var messages = List<List<Text>>()
    for text in [" ", "\u{200b}"] {
      tab.type(field, text)
      tab.click(button)
      wait(1s)
      messages.push(tab.texts(message))
    }

    expect messages[0].size == 1 and messages[1] == messages[0]
  })
}

test "the guests' field refuses an invisible name, and then counts as blank" with test_tabs {
  play(() => {
    club = Friends()
    tab = club.open("Bo", "/log")
    fill_in(tab, "30", ["Bo", "Cy"])
    tab.type("Find or add a guest", "\u{200b}")
    tab.press("enter")
    expect tab.is_visible(no_name) and club.guests().is_empty()
    tab.click("Log this game")
    expect tab.texts(css(".finishers li")) == ["1 Bo +2", "2 Cy −2"]
  })
}
