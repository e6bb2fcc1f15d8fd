#!/usr/bin/env python3
"""Starts the built server on data from before objections or results could be marked, and from
before there were guests or fixes.

The open season has two games, which Ann logged. Catan is waiting, and Bo has objected to it. Azul
seats Ann, Bo and Di. Bo has confirmed it, and Di has objected."""
from harness import Player, server_on


def objections(member, club_id):
    page = member.call("games/list", club_id=club_id, filter="everything", search="", page=1)
    return {card["report"]["title"]: card["objections"] for card in page["games"]}


def main():
    with server_on("2027-01-08-large-tables.zip"):
        ann, bo, di = [Player(name).signed_in() for name in ("ann", "bo", "di")]
        club_id = ann.call("clubs/mine")[0]["club"]["id"]
        assert objections(ann, club_id) == {
            "Catan": [{"author": "bo", "reason": "I beat Cy", "is_marked": False}],
            "Azul": [{"author": "di", "reason": "I wasn't there", "is_marked": False}],
        }
        assert [it.call("clubs/mine")[0]["new_result_count"] for it in (ann, bo, di)] == [0, 0, 1]

        [catan] = ann.call("games/to_do", club_id=club_id)["games"]
        change = {"was": catan["report"], "now": {**catan["report"], "minutes": 75}}
        ann.call("reporting/correct", club_id=club_id, id=catan["id"], change=change)
        assert [it["is_marked"] for it in objections(ann, club_id)["Catan"]] == [True]

        assert ann.call("guests/list", club_id=club_id) == []
        guest_id = ann.call("guests/add", club_id=club_id, name="Zed")
        bo.call("takeovers/ask", club_id=club_id, guest_id=guest_id)
        host = Player("ed").signed_in()
        [request] = host.call("takeovers/requests", club_id=club_id)
        host.call("takeovers/approve", club_id=club_id, seen=request["proposal"])
        assert di.call("guests/list", club_id=club_id)[0]["takeover"]["member_name"] == "bo"

        assert di.call("fixes/list", club_id=club_id, page=1)["fixes"] == []
        final_table = di.call("standings/of_season", club_id=club_id, season=1)
        title = {"was": "Catan", "now": "Diplomacy"}
        host.call("fixes/add", club_id=club_id, id=catan["id"], title=title)
        assert di.call("games/one", club_id=club_id, id=catan["id"])["title"] == "Diplomacy"
        assert di.call("standings/of_season", club_id=club_id, season=1) == final_table


main()
