#!/usr/bin/env python3
"""Plays a long season through the built server, restarts it, and compares its standings with a
model that settles every pair of players separately."""
import itertools
import random
import time
from collections import Counter
from fractions import Fraction

from harness import PARTS_PER_WIN, Player, server

PLAYERS, GAMES, CAP = 20, 1000, 8


class Model:
    def __init__(self):
        self.points, self.wins, self.expected = Counter(), Counter(), Counter()

    def add(self, minutes, places):
        stake = min(CAP, max(1, round(minutes / 15)))
        for one, other in itertools.permutations(places, 2):
            if places[one] < places[other]:
                self.points[one] += stake
                self.points[other] -= stake
        winners = [player for player in places if places[player] == min(places.values())]
        for player in winners:
            self.wins[player] += Fraction(1, len(winners))
        for player in places:
            self.expected[player] += Fraction(1, len(places))


def play_game(club_id, members, model):
    table = random.sample(list(members), random.randint(2, PLAYERS))
    places = {player: random.randint(1, len(table)) for player in table}
    report = {
        "title": f"Game {random.randrange(60)}",
        "played_on": f"2020-{random.randint(1, 12):02}-{random.randint(1, 28):02}",
        "minutes": random.randint(1, random.choice([150, 1440])),
        "seats": [{"player_id": player, "place": places[player]} for player in table],
    }
    game_id = members[table[0]].call("reporting/log", club_id=club_id, report=report)
    if random.random() < 0.9:
        seen = {"report": report}
        members[table[1]].call("verdicts/confirm", club_id=club_id, id=game_id, seen=seen)
        model.add(report["minutes"], places)


def main():
    random.seed(1)
    model = Model()
    with server():
        host, *players = [Player(f"player{number}").joined() for number in range(PLAYERS)]
        club_id = host.start_club("Marathon", players)
        members = {it.id_in(club_id): it for it in [host, *players]}
        for _ in range(GAMES):
            play_game(club_id, members, model)

    with server():
        started = time.monotonic()
        rows = host.call("standings/of_season", club_id=club_id)["rows"]
        host.call("games/to_do", club_id=club_id)
        print(f"The standings screen's queries took {time.monotonic() - started:.3f} s.")

    assert [row["tally"]["points"] for row in rows] == sorted(model.points.values(), reverse=True)
    for row in rows:
        player, tally = row["id"], row["tally"]
        assert tally["points"] == row["running_totals"][-1] == model.points[player]
        assert Fraction(tally["win_parts"], PARTS_PER_WIN) == model.wins[player]
        assert Fraction(tally["expected_parts"], PARTS_PER_WIN) == model.expected[player]


main()
