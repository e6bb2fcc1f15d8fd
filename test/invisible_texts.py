#!/usr/bin/env python3
"""Starts the built server on data from when a name, a title or a reason could be invisible.

The club, its open season, its guest and the account "ghost" are all called U+200B. Its members are
ed, who hosts it, Cy, Bo, and "Bo" followed by U+2800, whose account is "twin". Season 1 has ended
with a game titled U+200B, and one of Go, which a fix has renamed to two of them. In the open
season, a game titled U+200B is waiting with such an objection, and Nim is struck out for one."""
from harness import Player, server_on

BLANK, TWIN = "\u200b", "Bo\u2800"

# Each row has the rank, name, points, and best and worst games.
FINAL_TABLE = [
    (1, "Bo", 4, BLANK, BLANK * 2),
    (2, TWIN, -2, None, BLANK),
    (3, "Cy", -4, BLANK * 2, BLANK),
    (None, BLANK, 2, BLANK, None),
]


def table(member, club_id, season):
    rows = member.call("standings/of_season", club_id=club_id, season=season)["rows"]
    return [
        (row.get("rank"), row["name"], row["tally"]["points"])
        + tuple(row[end]["title"] if row.get(end) else None for end in ("best", "worst"))
        for row in rows
    ]


def confirm(member, club_id, game_id):
    basis = member.call("games/one", club_id=club_id, id=game_id)["basis"]
    member.call("verdicts/confirm", club_id=club_id, id=game_id, seen=basis)


def main():
    with server_on("2027-01-08-invisible.zip"):
        ed, bo, twin, ghost = [Player(name).signed_in() for name in ("ed", "bo", "twin", "ghost")]
        club = ed.call("clubs/mine")[0]["club"]
        club_id = club["id"]
        people = ed.call("roster/list", club_id=club_id)
        [guest] = ed.call("guests/list", club_id=club_id)
        assert [it["name"] for it in people] == ["Bo", TWIN, "Cy", "ed"]
        assert club["name"] == guest["name"] == BLANK
        assert table(bo, club_id, 1) == FINAL_TABLE
        page = ed.call("games/list", club_id=club_id, filter="everything", search="", page=1)
        struck, waiting = page["games"]
        assert struck["strike"]["reason"] == waiting["objections"][0]["reason"] == BLANK

        # The club can still play, and a text that's left as it was doesn't stop a form.
        seats = waiting["report"]["seats"] + [{"player_id": guest["id"], "place": 4}]
        report = {**waiting["report"], "title": "Azul", "seats": seats}
        confirm(twin, club_id, bo.call("reporting/log", club_id=club_id, report=report))
        change = {"was": waiting["report"], "now": {**waiting["report"], "minutes": 60}}
        bo.call("reporting/correct", club_id=club_id, id=waiting["id"], change=change)
        confirm(twin, club_id, waiting["id"])
        assert [row[1:3] for row in table(bo, club_id, 2)] == [
            ("Bo", 14), ("Cy", 2), (TWIN, -10), (BLANK, -6)
        ]
        for member, name in [(bo, "Bo"), (twin, TWIN)]:
            member.call("roster/rename", club_id=club_id, name={"was": name, "now": name})
        change = {"was": {"name": BLANK, "cap": 8}, "now": {"name": BLANK, "cap": 6}}
        ed.call("seasons/update", club_id=club_id, number=2, change=change)
        ghost.call("clubs/start", name="Pawns")

        # Each such text can be put right.
        renaming = {"was": BLANK, "now": "Flo"}
        ed.call("fixes/add", club_id=club_id, id=waiting["id"], title=renaming)
        ed.call("clubs/rename", club_id=club_id, name=renaming)
        outlook = ed.call("seasons/outlook", club_id=club_id)
        ed.call("seasons/end", club_id=club_id, seen=outlook, next_name="Season 3")
        assert table(bo, club_id, 1) == FINAL_TABLE
        ed.call("guests/rename", club_id=club_id, id=guest["id"], name=renaming)
        twin.call("roster/rename", club_id=club_id, name={"was": TWIN, "now": "Bob"})


main()
