#!/usr/bin/env python3
"""Starts the built server on data that earlier versions saved, and checks that the tables of the
seasons which had ended are still what those versions showed.

Points aren't saved, so this is what notices if a change rescores history. Don't change the figures
or the data to make it pass. To score differently, save with each season which scoring it uses.

2027-01-08.zip has four made-up accounts and one club, which Di has since left. Season 1 ended with
a cap of 6, season 2 with 3, and the open one has 1.

    Season 1  minutes  order             stake   ann    bo    cy    di
    Catan        60    ann bo=cy di        4     +12     0     0   -12
    Azul         23    ann bo cy           2      +4     0    -4
    Brass       300    cy di ann bo        6      -6   -18   +18    +6
    azul         22    bo=ann cy di        1      +2    +2    -1    -3
    Nim           5    di bo, disputed     1            -1          +1
    Go          120    bo cy, never confirmed
    Chess       120    di cy, struck out

    Season 2
    Brass       120    bo=cy di            3            +3    +3    -6

2027-01-08-large-tables.zip has twenty made-up accounts and one club, whose cap is 8.

    Season 1  minutes  order                        ann   bo   cy   di   ed  flo  gus  hal
    Diplomacy   480    ann bo cy di ed flo gus hal  +56  +40  +24   +8   -8  -24  -40  -56
    Catan       120    ann=bo cy di ed              +24  +24    0  -16  -32

Its season 2 has a game for each size of table from 2 to 20, at ten minutes a player. Each seats
that many from the start of the alphabet, who finish in reverse. The first two tie if the size is a
multiple of 3, and the last two if it's a multiple of 4.
"""
from fractions import Fraction

from harness import PARTS_PER_WIN, Player, server_on

# Each row has the rank, name, points, games, wins, expected wins, best and worst games, and the
# total after each night.
FINAL_TABLES = {
    1: [
        "1 cy 13 4 1 13/12 Brass Azul [-4, 14, 13]",
        "2 ann 12 4 5/2 13/12 Catan Brass [16, 10, 12]",
        "3 di -8 4 1 5/4 Brass Catan [-12, -6, -8]",
        "4 bo -17 5 1/2 19/12 Azul Brass [0, -18, -17]",
    ],
    2: [
        "1 bo 3 1 1/2 1/3 Brass - [3]",
        "1 cy 3 1 1/2 1/3 Brass - [3]",
        "3 di -6 1 0 1/3 - Brass [-6]",
    ],
}
CHAMPIONS = {1: ["cy"], 2: ["bo", "cy"], 3: []}

LARGE_FINAL_TABLES = {
    1: [
        "1 ann 80 2 3/2 13/40 Diplomacy - [80]",
        "2 bo 64 2 1/2 13/40 Diplomacy - [64]",
        "3 cy 24 2 0 13/40 Diplomacy - [24]",
        "4 di -8 2 0 13/40 Diplomacy Catan [-8]",
        "5 flo -24 1 0 1/8 - Diplomacy [-24]",
        "6 ed -40 2 0 13/40 - Catan [-40]",
        "6 gus -40 1 0 1/8 - Diplomacy [-40]",
        "8 hal -56 1 0 1/8 - Diplomacy [-56]",
    ],
    2: [
        "1 ned 568 7 3/2 679829/1627920 Werewolf - [568]",
        "2 max 544 8 1 10465697/21162960 Werewolf - [544]",
        "2 oz 544 6 1/2 80507/232560 Werewolf - [544]",
        "4 pam 520 5 1 65003/232560 Werewolf - [520]",
        "5 lou 496 9 1/2 12229277/21162960 Werewolf - [496]",
        "6 quin 472 4 3/2 12617/58140 Werewolf - [472]",
        "7 kit 438 10 3/2 155685007/232792560 Werewolf - [438]",
        "8 roy 376 3 1/2 541/3420 Werewolf - [376]",
        "9 jo 335 11 1 178964263/232792560 Werewolf - [335]",
        "10 sue 280 2 1 39/380 Werewolf - [280]",
        "11 ida 205 12 1/2 68276701/77597520 Werewolf - [205]",
        "12 ty 152 1 1 1/20 Werewolf - [152]",
        "13 hal 68 13 3/2 77976391/77597520 Werewolf - [68]",
        "14 gus -102 14 1 89061751/77597520 - Werewolf [-102]",
        "15 flo -290 15 1/2 101994671/77597520 - Werewolf [-290]",
        "16 ed -482 16 3/2 23502835/15519504 - Werewolf [-482]",
        "17 di -695 17 1 27382711/15519504 - Werewolf [-695]",
        "18 cy -917 18 1/2 32555879/15519504 - Werewolf [-917]",
        "19 bo -1172 19 3/2 40315631/15519504 - Werewolf [-1172]",
        "20 ann -1340 19 0 40315631/15519504 - Werewolf [-1340]",
    ],
}
LARGE_CHAMPIONS = {1: ["ann"], 2: ["ned"], 3: []}


def summary(row):
    tally = row["tally"]
    wins = [Fraction(tally[parts], PARTS_PER_WIN) for parts in ("win_parts", "expected_parts")]
    titles = [row[end]["title"] if row.get(end) else "-" for end in ("best", "worst")]
    cells = [row["rank"], row["name"], tally["points"], tally["games"], *wins, *titles]
    return " ".join(map(str, [*cells, row["running_totals"]]))


def check(saved_data, final_tables, champions):
    with server_on(saved_data):
        ann = Player("ann").signed_in()
        club_id = ann.call("clubs/mine")[0]["club"]["id"]
        seasons = ann.call("seasons/list", club_id=club_id)
        assert {it["number"]: it["champions"] for it in seasons} == champions, seasons
        for number, expected in final_tables.items():
            rows = ann.call("standings/of_season", club_id=club_id, season=number)["rows"]
            table = [summary(row) for row in rows]
            assert table == expected, (saved_data, number, table)


check("2027-01-08.zip", FINAL_TABLES, CHAMPIONS)
check("2027-01-08-large-tables.zip", LARGE_FINAL_TABLES, LARGE_CHAMPIONS)
