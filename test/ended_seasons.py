#!/usr/bin/env python3
"""Starts the built server on data that its first version saved, and checks that the tables of the
seasons which had ended are still what that version showed.

Points aren't saved, so this is what notices if a change rescores history. Don't change the figures
or the data to make it pass. To score differently, save with each season which scoring it uses.

The data has four made-up accounts and one club, which Di has since left. Season 1 ended with a cap
of 6, season 2 with 3, and the open one has 1.

    Season 1  minutes  order             stake   ann    bo    cy    di
    Catan        60    ann bo=cy di        4     +12     0     0   -12
    Azul         23    ann bo cy           2      +4     0    -4
    Brass       300    cy di ann bo        6      -6   -18   +18    +6
    azul         22    bo=ann cy di        1      +2    +2    -1    -3
    Nim           5    di bo, disputed     1            -1          +1
    Go          120    bo cy, never confirmed
    Chess       120    di cy, struck out

    Season 2
    Brass       120    bo=cy di            3            +3    +3    -6
"""
import os
import zipfile
from fractions import Fraction
from pathlib import Path

from harness import PARTS_PER_WIN, Player, server

# Each row has the rank, name, points, games, wins, expected wins, best and worst games, and the
# total after each night.
FINAL_TABLES = {
    1: [
        "1 cy 13 4 1 13/12 Brass Azul [-4, 14, 13]",
        "2 ann 12 4 5/2 13/12 Catan Brass [16, 10, 12]",
        "3 di -8 4 1 5/4 Brass Catan [-12, -6, -8]",
        "4 bo -17 5 1/2 19/12 Azul Brass [0, -18, -17]",
    ],
    2: [
        "1 bo 3 1 1/2 1/3 Brass - [3]",
        "1 cy 3 1 1/2 1/3 Brass - [3]",
        "3 di -6 1 0 1/3 - Brass [-6]",
    ],
}
CHAMPIONS = {1: ["cy"], 2: ["bo", "cy"], 3: []}


def summary(row):
    tally = row["tally"]
    wins = [Fraction(tally[parts], PARTS_PER_WIN) for parts in ("win_parts", "expected_parts")]
    titles = [row[end]["title"] if row.get(end) else "-" for end in ("best", "worst")]
    cells = [row["rank"], row["name"], tally["points"], tally["games"], *wins, *titles]
    return " ".join(map(str, [*cells, row["running_totals"]]))


def main():
    os.umask(0o077)
    with zipfile.ZipFile(Path(__file__).parent / "saved_data/2027-01-08.zip") as saved:
        saved.extractall("data")

    with server():
        ann = Player("ann").signed_in()
        club_id = ann.call("clubs/mine")[0]["club"]["id"]
        seasons = ann.call("seasons/list", club_id=club_id)
        assert {it["number"]: it["champions"] for it in seasons} == CHAMPIONS, seasons
        for number, expected in FINAL_TABLES.items():
            rows = ann.call("standings/of_season", club_id=club_id, season=number)["rows"]
            table = [summary(row) for row in rows]
            assert table == expected, (number, table)


main()
