import server/scenarios
import ./friends { Friends }
import ./main { play }

with scenarios

const at_first = Settings { name: "Season 1", cap: 8 }

test "only a host sets the cap, and every member sees who changed it" {
  play(() => {
    club = Friends()
    lowering =
      Server.seasons.update(club.id, 1, Edit.of(at_first, Settings { name: "Spring", cap: 6 }))
    expect club.bo.send(lowering) fails e and e.message == "Only a host can do that."
    _ = club.ann.send(lowering)
    [season] = club.bo.send(Server.seasons.list(club.id)) else panic("there's one season")
    expect season.settings == Settings { name: "Spring", cap: 6 }
    expect season.cap_notes.map(note => "{note.host_name} {note.from} {note.to}") == ["Ann 8 6"]
  })
}

test "a form that's out of date doesn't undo a newer cap" {
  play(() => {
    club = Friends()
    _ = club.ann.send(Server.seasons.update(club.id, 1, Edit.of(at_first, Settings {
      ..at_first,
      cap: 6,
    })))

    late = Edit.of(at_first, Settings { ..at_first, cap: 12 })
    expect club.ann.send(Server.seasons.update(club.id, 1, late)) fails e
      and e.code == "changed_elsewhere"
  })
}
