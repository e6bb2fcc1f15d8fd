#!/usr/bin/env python3
"""Has a removed member send every mutation about a club, with the old invitation code or none, and
checks that she stays out. It finds the mutations in src/, so a new one is covered too."""
import itertools

from harness import Player, exports, server


def arguments_known_to_di(ed, club_id, code):
    """Gives the values to try for each parameter. Some names stand for several types."""
    di_id, ed_id = [it["id"] for it in ed.call("roster/list", club_id=club_id)]
    seats = [{"player_id": ed_id, "place": 1}, {"player_id": di_id, "place": 2}]
    report = {"title": "Azul", "played_on": "2020-01-01", "minutes": 30, "seats": seats}
    game_id = ed.call("reporting/log", club_id=club_id, report=report)
    guest_id = ed.call("guests/add", club_id=club_id, name="Flo")
    settings = {"name": "Season 1", "cap": 8}
    return {
        "club_id": [club_id],
        "code": [code, "", None],
        "name": ["di", "Diana", {"was": "di", "now": "Diana"}],
        "next_name": ["Next"],
        "id": [game_id, di_id, guest_id],
        "guest_id": [guest_id],
        "ids": [[], [game_id]],
        "number": [1],
        "is_host": [False, True],
        "reason": ["Wrong", None],
        "report": [report],
        "title": [{"was": "Azul", "now": "AZUL"}],
        "change": [{"was": it, "now": it} for it in (report, settings)],
        "seen": [
            {"report": report},
            {"number": 1, "from": "Azul", "to": "AZUL"},
            {"id": di_id, "role": "former"},
            ed.call("seasons/outlook", club_id=club_id),
            {"member_id": di_id, "guest_id": guest_id, "season": 1, "games": 0, "points": 0},
        ],
    }


def main():
    mutations = [it for it in exports("mutation") if "club_id" in it[1]]
    assert len(mutations) >= 25
    with server():
        ed, di = Player("ed").joined(), Player("di").joined()
        club_id = ed.start_club("Meeples", [di])
        code, di_id = ed.call("roster/invite_code", club_id=club_id), di.id_in(club_id)
        choices = arguments_known_to_di(ed, club_id, code)
        ed.call("roster/remove", club_id=club_id, seen={"id": di_id, "role": "player"})

        for mutation, parameters in mutations:
            statuses = set()
            for values in itertools.product(*(choices[it] for it in parameters)):
                statuses.add(di.post(mutation, dict(zip(parameters, values)))[0])
                roles = [it["role"] for it in ed.call("roster/list", club_id=club_id)]
                assert roles == ["former", "host"], f"{mutation} let Di back in"

            # A 400 is for arguments of another type, so only the 404 shows that the mutation ran.
            assert statuses - {400} == {404}, (mutation, statuses)


main()
