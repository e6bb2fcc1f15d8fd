import server/scenarios
import ../share/scoring { parts_per_win }
import ./friends { Friends }
import ./main { play }

with scenarios

fn standings_of(club: Friends) -> Standings {
  club.di.send(Server.standings.of_season(club.id, none))
}

fn summary(row: Standing) -> Text {
  "{row.rank} {row.name} {row.tally.points} {row.best?.title else "-"} {row.worst?.title else "-"}"
}

test "the standings add up the counted games" {
  play(() => {
    standings = standings_of(Friends.midseason())
    expect standings.rows.map(summary) == [
      "1 Cy 18 Brass Azul",
      "2 Ann 12 Catan Brass",
      "3 Di -10 Brass Catan",
      "4 Bo -20 Azul Brass",
    ]
    expect standings.rows[0].running_totals == [-4, 20, 18]
    expect standings.rows.sum(row => row.tally.win_parts) == 4 * parts_per_win
    expect standings.game_count == 4 and standings.minutes == 420
  })
}

test "equal totals share a rank, and someone with no counted game isn't ranked" {
  play(() => {
    club = Friends()
    expect standings_of(club).rows.is_empty()
    for title in ["Go", "Chess"] { _ = club.play(title, 15, "Bo=Ann Cy") }
    _ = club.play("Nim", 15, "Ann=Bo=Cy")
    expect standings_of(club).rows.map(summary)
      == ["1 Ann 2 Chess -", "1 Bo 2 Chess -", "3 Cy -4 - Chess"]
    expect standings_of(club).leaders() == ["Ann", "Bo"]
  })
}
