#!/usr/bin/env python3
"""Has one member crowd a club with games, and checks that the built server still answers."""
import time

from harness import Player, server

GAMES = 3000

# This is over ten times what a query needs if its work only grows in step with the club.
SECONDS = 3


def start_club(ann, bo):
    club_id = ann.call("clubs/start", name="Crowd")
    code = ann.call("roster/invite_code", club_id=club_id)
    bo.call("roster/join", club_id=club_id, code=code, name=bo.name)
    return club_id


def log_games(reporter, club_id):
    """They're all on one day and wait for the same player, and their titles are slow to compare."""
    members = reporter.call("roster/list", club_id=club_id)
    seats = [{"player_id": it["id"], "place": at + 1} for at, it in enumerate(members)]
    for number in range(GAMES):
        title = f"{'É' * 55} {number}"
        report = {"title": title, "played_on": "2020-01-01", "minutes": 30, "seats": seats}
        reporter.call("reporting/log", club_id=club_id, report=report)


def main():
    with server():
        ann, bo = Player("ann").joined(), Player("bo").joined()
        club_id = start_club(ann, bo)
        log_games(bo, club_id)
        started = time.monotonic()
        ann.call("games/to_do", club_id=club_id)
        assert time.monotonic() - started < SECONDS


main()
