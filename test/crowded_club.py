#!/usr/bin/env python3
"""Has one member crowd a club with games, and checks that the built server still answers every
query promptly and briefly. It finds the queries in src/, so a new one is covered too."""
import itertools
import json
import time

from harness import Player, exports, server

GAMES = 3000

# This is over ten times what a query needs if its work only grows in step with the club.
SECONDS = 3

MAX_REPLY_CHARACTERS = 100_000


def start_club(ann, guests):
    club_id = ann.call("clubs/start", name="Crowd")
    code = ann.call("roster/invite_code", club_id=club_id)
    for guest in guests:
        guest.call("roster/join", club_id=club_id, code=code, name=guest.name)
    return club_id


def log_games(reporter, club_id):
    """They're all on one day and wait for the same two, and their titles are slow to compare."""
    members = reporter.call("roster/list", club_id=club_id)
    seats = [{"player_id": it["id"], "place": at + 1} for at, it in enumerate(members)]
    for number in range(GAMES):
        title = f"{'É' * 55} {number}"
        report = {"title": title, "played_on": "2020-01-01", "minutes": 30, "seats": seats}
        yield reporter.call("reporting/log", club_id=club_id, report=report), report


def check_queries(host, club_id, game_id):
    choices = {
        "club_id": [club_id],
        "code": [host.call("roster/invite_code", club_id=club_id)],
        "season": [None, 1],
        "filter": ["everything", "new"],
        "search": ["", "É" * 300_000],
        "page": [1],
    }
    host_id = host.call("clubs/one", club_id=club_id)["my_id"]
    for query, parameters in exports("query"):
        choices["id"] = [host_id if query.startswith("players/") else game_id]
        for values in itertools.product(*(choices[it] for it in parameters)):
            started = time.monotonic()
            reply = host.call(query, **dict(zip(parameters, values)))
            taken = time.monotonic() - started
            assert taken < SECONDS, f"{query} took {taken:.1f} s"

            # A player's page has a row for each of their titles, which it sorts and pages itself.
            size = len(json.dumps(reply, ensure_ascii=False))
            assert size < MAX_REPLY_CHARACTERS or query == "players/profile", f"{query} sent {size}"


def main():
    assert len(list(exports("query"))) >= 14
    with server():
        ann, bo, cy = [Player(name).joined() for name in ("ann", "bo", "cy")]
        club_id = start_club(ann, [bo, cy])
        games = list(log_games(bo, club_id))
        first_id, _ = games[0]
        check_queries(ann, club_id, first_id)

        for game_id, report in games:
            cy.call("verdicts/confirm", club_id=club_id, id=game_id, seen={"report": report})
        check_queries(ann, club_id, first_id)

        assert ann.call("games/to_do", club_id=club_id)["new_result_count"] == GAMES
        ann.call("new_results/mark_seen", club_id=club_id, ids=[it for it, _ in games[1:]])
        assert ann.call("games/to_do", club_id=club_id)["new_result_count"] == 1
        check_queries(ann, club_id, first_id)

        outlook = ann.call("seasons/outlook", club_id=club_id)
        ann.call("seasons/end", club_id=club_id, seen=outlook, next_name="Next")
        check_queries(ann, club_id, first_id)


main()
