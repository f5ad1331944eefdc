#!/usr/bin/env python3
"""Checks the built program against a plain model, on the example bonspiel and on a huge one."""
import csv
import os
import subprocess
from collections import Counter
from fractions import Fraction
from functools import cache
from pathlib import Path

EXAMPLE = Path(__file__).resolve().parent.parent / "examples" / "bonspiel.csv"


def run(*arguments):
    command = [os.environ["PROGRAM"], *map(str, arguments)]
    return subprocess.run(command, check=True, capture_output=True, text=True).stdout


def tally(rows):
    results = Counter()
    for top, bottom in zip(rows[0::2], rows[1::2]):
        last, other = (top, bottom) if top[2] == "*" else (bottom, top)
        for column in range(3, len(top) - 1):
            if top[column].isdigit():
                results[int(last[column]) - int(other[column])] += 1
                if last[column] != "0":
                    last, other = other, last
    return results


def model(results):
    """Returns the hammer's chance of winning, as a function of the ends left and its lead."""
    total = sum(results.values())

    @cache
    def wins(ends_left, lead):
        if ends_left == 0 and lead == 0:
            return Fraction(sum(n for points, n in results.items() if points > 0), total - results[0])
        if ends_left == 0:
            return Fraction(lead > 0)
        return sum(n * after(wins, ends_left, lead, points) for points, n in results.items()) / total

    return wins


def after(wins, ends_left, lead, points):
    if points > 0:
        return 1 - wins(ends_left - 1, -lead - points)
    return wins(ends_left - 1, lead + points)


def best_call(wins, ends_left, lead):
    one, blank, two, miss = (after(wins, ends_left, lead, points) for points in (1, 0, 2, -1))
    chances = {"1": one, "B": blank, "2": (two + miss) / 2}
    best = "".join(call for call, chance in chances.items() if chance == max(chances.values()))
    return "=" if best == "1B2" else best


def check(path, results, ends):
    wins = model(results)
    rows = list(csv.reader(run("table", path, "--ends", ends, "--exact").splitlines()))[1:]
    assert len(rows) == sum(16 * left + 1 for left in range(1, ends + 1)) + 1
    for end, lead, hammer, other in rows:
        expected = wins(0 if end == "extra" else ends - int(end) + 1, int(lead))
        assert (Fraction(hammer), Fraction(other)) == (expected, 1 - expected), (end, lead)

    recounts = [model(results - Counter([struck])) for struck in results]
    front = run("card", path, "--ends", ends).splitlines()[4:13]
    for lead, line in zip(range(4, -5, -1), front, strict=True):
        expected = []
        for ends_left in [*range(ends, 0, -1), *([1] if lead == 0 else [])]:
            call = best_call(wins, ends_left, lead)
            is_shaky = any(best_call(recount, ends_left, lead) != call for recount in recounts)
            expected.append(call + "?" * is_shaky)
        assert line[len("down 4"):].split() == expected, (line, expected)


with open(EXAMPLE) as file:
    header, *rows = csv.reader(file)
check(EXAMPLE, tally(rows), ends=8)

# About 100,000 games, and a long game to advise on.
many = [[f"{year} {row[0]}", *row[1:]] for year in range(2400) for row in rows]
with open("many.csv", "w", newline="") as file:
    csv.writer(file).writerows([header, *many])
check("many.csv", tally(many), ends=12)
