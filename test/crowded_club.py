#!/usr/bin/env python3
"""Has one member crowd a club with games and guests, and its host with fixes, and checks that the
built server still answers every query promptly and briefly. It finds the queries in src/, so a new
one is covered too."""
import itertools
import json
import time

from harness import Player, exports, server

GAMES, GUESTS, FIXES = 3000, 100, 1000

# This is over ten times what a query needs if its work only grows in step with the club.
SECONDS = 3

MAX_REPLY_CHARACTERS = 100_000


def log_games(reporter, club_id, guest_ids):
    """They're all on one day and wait for the same two, and their titles are slow to compare. The
    first guest wins them all, and the others take turns to come last."""
    member_ids = [it["id"] for it in reporter.call("roster/list", club_id=club_id)]
    for number in range(GAMES):
        order = [guest_ids[0], *member_ids, guest_ids[1 + number % (GUESTS - 1)]]
        seats = [{"player_id": it, "place": at + 1} for at, it in enumerate(order)]
        title = f"{'É' * 55} {number}"
        report = {"title": title, "played_on": "2020-01-01", "minutes": 30, "seats": seats}
        yield reporter.call("reporting/log", club_id=club_id, report=report), report


def check_queries(host, club_id, game_id):
    choices = {
        "club_id": [club_id],
        "code": [host.call("roster/invite_code", club_id=club_id)],
        "season": [None, 1],
        "filter": ["everything", "new"],
        "search": ["", "É" * 300_000],
        "page": [1],
    }
    host_id = host.id_in(club_id)
    for query, parameters in exports("query"):
        choices["id"] = [host_id if query.startswith("players/") else game_id]
        for values in itertools.product(*(choices[it] for it in parameters)):
            started = time.monotonic()
            reply = host.call(query, **dict(zip(parameters, values)))
            taken = time.monotonic() - started
            assert taken < SECONDS, f"{query} took {taken:.1f} s"

            # A player's page has a row for each of their titles, which it sorts and pages itself.
            size = len(json.dumps(reply, ensure_ascii=False))
            assert size < MAX_REPLY_CHARACTERS or query == "players/profile", f"{query} sent {size}"


def fix_titles(host, club_id, games):
    """The newest and the oldest games, which the lists show, all become one board game."""
    joined = "È" * 60
    for game_id, report in games[: FIXES // 2] + games[-FIXES // 2 :]:
        title = {"was": report["title"], "now": joined}
        host.call("fixes/add", club_id=club_id, id=game_id, title=title)
    card = host.call("games/one", club_id=club_id, id=games[0][0])
    assert card["title"] == joined and card["may_be_duplicate"]

    latest = host.call("fixes/list", club_id=club_id, page=1)["fixes"][0]["renaming"]
    assert latest["number"] == FIXES
    host.call("fixes/undo", club_id=club_id, seen=latest)


def take_over(host, club_id, guest_ids):
    """Di joins and asks for every guest, and gets the one who sat in every game."""
    di = Player("di").joined()
    host.invite(club_id, di)
    for guest_id in guest_ids:
        di.call("takeovers/ask", club_id=club_id, guest_id=guest_id)
    proposal = host.call("takeovers/requests", club_id=club_id)[0]["proposal"]
    assert (proposal["games"], proposal["points"]) == (GAMES, 8 * GAMES)

    started = time.monotonic()
    host.call("takeovers/approve", club_id=club_id, seen=proposal)
    taken = time.monotonic() - started
    assert taken < SECONDS, f"the takeover took {taken:.1f} s"
    first = host.call("standings/of_season", club_id=club_id)["rows"][0]
    assert (first["name"], first["tally"]["points"]) == ("di", 8 * GAMES)
    assert di.call("games/to_do", club_id=club_id)["new_result_count"] == GAMES


def main():
    assert len(list(exports("query"))) >= 17
    with server():
        ann, bo, cy = [Player(name).joined() for name in ("ann", "bo", "cy")]
        club_id = ann.start_club("Crowd", [bo, cy])
        names = [f"{'É' * 35} {number}" for number in range(GUESTS)]
        guest_ids = [bo.call("guests/add", club_id=club_id, name=name) for name in names]
        games = list(log_games(bo, club_id, guest_ids))
        first_id, _ = games[0]
        check_queries(ann, club_id, first_id)

        fix_titles(ann, club_id, games)
        check_queries(ann, club_id, first_id)

        for game_id, report in games:
            cy.call("verdicts/confirm", club_id=club_id, id=game_id, seen={"report": report})
        check_queries(ann, club_id, first_id)

        assert ann.call("games/to_do", club_id=club_id)["new_result_count"] == GAMES
        ann.call("new_results/mark_seen", club_id=club_id, ids=[it for it, _ in games[1:]])
        assert ann.call("games/to_do", club_id=club_id)["new_result_count"] == 1
        check_queries(ann, club_id, first_id)

        take_over(ann, club_id, guest_ids)
        check_queries(ann, club_id, first_id)

        outlook = ann.call("seasons/outlook", club_id=club_id)
        ann.call("seasons/end", club_id=club_id, seen=outlook, next_name="Next")
        check_queries(ann, club_id, first_id)


main()
