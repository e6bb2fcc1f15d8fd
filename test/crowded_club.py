#!/usr/bin/env python3
"""Has one member crowd a club with games, and checks that the built server still answers every
query promptly. It finds the queries in src/, so a new one is covered too."""
import itertools
import re
import time
from pathlib import Path

from harness import Player, server

GAMES = 3000

# This is over ten times what a query needs if its work only grows in step with the club.
SECONDS = 3


def start_club(ann, bo):
    club_id = ann.call("clubs/start", name="Crowd")
    code = ann.call("roster/invite_code", club_id=club_id)
    bo.call("roster/join", club_id=club_id, code=code, name=bo.name)
    return club_id


def log_games(reporter, club_id):
    """They're all on one day and wait for the same player, and their titles are slow to compare."""
    members = reporter.call("roster/list", club_id=club_id)
    seats = [{"player_id": it["id"], "place": at + 1} for at, it in enumerate(members)]
    for number in range(GAMES):
        title = f"{'É' * 55} {number}"
        report = {"title": title, "played_on": "2020-01-01", "minutes": 30, "seats": seats}
        yield reporter.call("reporting/log", club_id=club_id, report=report)


def queries():
    """Gives each query's name, and the parameters that the page passes."""
    for file in sorted((Path(__file__).parent.parent / "src").glob("*.stet")):
        for name, signature in re.findall(r"export query (\w+)\(([^)]*)\)", file.read_text()):
            parameters = re.findall(r"(\w+):", signature)
            yield f"{file.stem}/{name}", [it for it in parameters if it not in ("user", "db")]


def check_queries(host, club_id, game_id):
    choices = {
        "club_id": [club_id],
        "code": [host.call("roster/invite_code", club_id=club_id)],
        "season": [None, 1],
        "filter": ["everything"],
        "search": ["", "É" * 300_000],
        "page": [1],
    }
    host_id = host.call("clubs/one", club_id=club_id)["my_id"]
    for query, parameters in queries():
        choices["id"] = [host_id if query.startswith("players/") else game_id]
        for values in itertools.product(*(choices[it] for it in parameters)):
            started = time.monotonic()
            host.call(query, **dict(zip(parameters, values)))
            taken = time.monotonic() - started
            assert taken < SECONDS, f"{query} took {taken:.1f} s"


def main():
    assert len(list(queries())) >= 14
    with server():
        ann, bo = Player("ann").joined(), Player("bo").joined()
        club_id = start_club(ann, bo)
        game_ids = list(log_games(bo, club_id))
        check_queries(ann, club_id, game_ids[0])

        for game in ann.call("games/to_do", club_id=club_id):
            ann.call("verdicts/confirm", club_id=club_id, id=game["id"], seen=game["report"])
        check_queries(ann, club_id, game_ids[0])

        outlook = ann.call("seasons/outlook", club_id=club_id)
        ann.call("seasons/end", club_id=club_id, seen=outlook, next_name="Next")
        check_queries(ann, club_id, game_ids[0])


main()
