import tasks
import test_tabs { css }
import server/scenarios
import ./friends { Friends, invited }
import ./main { play }

with scenarios

const name_taken = "Someone in this club has that name. Try adding an initial."

fn guest_names(club: Friends) -> List<Text> { club.guests().map(guest => Text(guest.name)) }

test "a guest can't have the name of a guest, a member or someone who has left" {
  play(() => {
    club = Friends()
    (_, gus) = (club.add_guest("Flo"), club.add_guest("Gus"))
    club.di.send(Server.roster.leave(club.id))
    for name in ["flo ", "BO", "Ann", "Di", "F\u{200b}lo"] {
      expect club.add_guest(name) fails e and e.message == name_taken
      expect club.ann.send(Server.guests.rename(club.id, gus, Edit.of("Gus", name))) fails e
        and e.message == name_taken
    }

    _ = club.ann.send(Server.guests.rename(club.id, gus, Edit.of("Gus", "GUS")))
    expect guest_names(club) == ["Flo", "GUS"]
  })
}

test "a member may take a guest's name, and the guest keeps it" {
  play(() => {
    club = Friends()
    (flo, _) = (club.add_guest("Flo"), club.add_guest("Gus"))
    _ = invited(club.ann, club.id, "Flo")
    _ = club.bo.send(Server.roster.rename(club.id, Edit.of("Bo", "Gus")))
    _ = club.ann.send(Server.guests.rename(club.id, flo, Edit.of("Flo", "Flo")))
    expect guest_names(club) == ["Flo", "Gus"]
  })
}

test "of two members who add one guest at once, only one does" {
  play(() => {
    club = Friends()
    (adders, typed) = ([copy club.bo, copy club.cy], ["Flo", " FLO"])
    replies = tasks.map_index(2, i => adders[i].post_call(Server.guests.add(club.id, typed[i])))
    expect replies.count(reply => reply.contains(name_taken)) == 1 and club.guests().size == 1
  })
}

// ## Through the page

test "the Members screen lists the guests, and only a host renames one" with test_tabs {
  play(() => {
    club = Friends()
    (_, flo) = (club.add_guest("Gus"), club.add_guest("Flo"))
    (ann, bo) = (club.open("Ann", "/members"), club.open("Bo", "/members"))
    expect bo.texts(css(".guests li > div")) == ["Flo Guest", "Gus Guest"]
    expect not bo.is_visible("Rename Flo (guest)")
    expect club.bo.send(Server.guests.rename(club.id, flo, Edit.of("Flo", "Flora"))) fails e
      and e.message == "Only a host can do that."

    ann.click("Rename Flo (guest)")
    ann.type("Guest's name", "gus")
    ann.press("enter")
    expect ann.is_visible(name_taken)
    ann.type("Guest's name", "Flora")
    ann.press("enter")
    expect ann.texts(css(".guests li > div")) == ["Flora Guest", "Gus Guest"]
  })
}
