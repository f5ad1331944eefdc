#!/usr/bin/env python3
"""Checks every number, call and mark that the built program prints against a plain model, on the
example bonspiel, on a huge one and on many small random ones."""
import csv
import os
import random
import re
import subprocess
from collections import Counter
from functools import cache
from pathlib import Path

from model import ALL_CALLS, SAFE_CALLS, LastStone, Records, tally

EXAMPLE = Path(__file__).resolve().parent.parent / "examples" / "bonspiel.csv"
WORDING = {"1": "take one", "B": "blank", "2": "go for two"}
history = []  # what has been run, so that a failure can name its command


def run(*arguments, **options):
    """Returns the paragraphs that the program prints, each as a list of lines."""
    flags = [f"--{name.replace('_', '-')}={value}" for name, value in options.items()]
    command = [os.environ["PROGRAM"], *map(str, arguments), *flags]
    history.append(" ".join(command[1:]))
    output = subprocess.run(command, check=True, capture_output=True, text=True).stdout
    return [paragraph.splitlines() for paragraph in output.split("\n\n")]


def expect_equal(found, expected):
    assert found == expected, f"found {found}, but expected {expected}"


def percent(chance):
    tenths = round(1000 * chance)  # Python rounds a half to even.
    if 0 < chance < 1 and tenths in (0, 1000):
        return "<0.1" if tenths == 0 else ">99.9"
    return f"{tenths // 10}.{tenths % 10}"


def fraction(chance):
    return f"{chance.numerator}/{chance.denominator}"


def lead_name(lead):
    return "level" if lead == 0 else f"up {lead}" if lead > 0 else f"down {-lead}"


def result_name(points):
    return "blanked" if points == 0 else f"scored {points}" if points > 0 else f"gave up {-points}"


def noun(count, name):
    return f"{count:,} {name}{'' if count == 1 else 's'}"


def shot_assumption(shot):
    return f"The shot for two is made {shot}% of the time, and a miss gives up one."


def shot_lines(shots):
    def results(shot):
        possible = [points for points in sorted(shot, reverse=True) if shot[points]]
        return ", ".join(f"{shot[points]}% {result_name(points)}" for points in possible)

    return [f"{key} shot {key}: {results(shot)}" for key, shot in shots.items()]


def mark_lines(overturns, hangs_on, has_few_ends, ends_behind, min_ends):
    reasons = [f'this wouldn\'t stand with one fewer "{result_name(each)}"' for each in overturns]
    for each in hangs_on:
        reasons.append(f'a tie would be made or broken with one fewer "{result_name(each)}"')
    if has_few_ends:
        reasons = [f"this rests on {ends_behind:,}, and needs {min_ends:,}"]
    is_marked = has_few_ends or hangs_on
    return [f"? Too few recorded ends: {reason}." for reason in reasons[:1] if is_marked]


def check_grid(lines, ends, gap, cell, align_right=False):
    """Reads each cell from under its column's heading, as a person would."""
    header, *rows = lines
    headings = list(re.finditer(r"\S+", header))
    expect_equal([each[0] for each in headings], ["End", *map(str, range(1, ends + 1)), "Extra"])
    if align_right:
        edges = [len(lead_name(-gap)), *(each.end() for each in headings[1:-1])]
    else:
        edges = [each.start() for each in headings[1:]]
    for lead, row in zip(range(gap, -gap - 1, -1), rows, strict=True):
        found = [row[a:b].strip() for a, b in zip([0, *edges], [*edges, None])]
        cells = [cell(ends_left, lead) for ends_left in range(ends, 0, -1)]
        expect_equal(found, [lead_name(lead), *cells, cell(1, 0) if lead == 0 else ""])


def check_tally(paths, records, games):
    [heading], [_, *rows] = run("tally", *paths)
    expect_equal(heading, f"{noun(records.ends, 'end')} in {noun(games, 'game')}")
    counts = sorted(records.results.items(), reverse=True)
    expected = [[result_name(points), f"{count:,}"] for points, count in counts]
    expect_equal([row.rsplit(maxsplit=1) for row in rows], expected)


def check_exact_table(paths, records, ends):
    [[_, *rows]] = run("table", *paths, "--exact", ends=ends)
    scores = [
        (end, ends_left, lead)
        for end, ends_left in enumerate(range(ends, 0, -1), start=1)
        for lead in range(8 * ends_left, -8 * ends_left - 1, -1)
    ]
    for row, (end, ends_left, lead) in zip(rows, [*scores, ("extra", 0, 0)], strict=True):
        wins = records.wins(ends_left, lead)
        expect_equal(row, f"{end},{lead},{fraction(wins)},{fraction(1 - wins)}")


def check_percent_tables(paths, records, ends, gap):
    [heading], hammer, other = run("table", *paths, ends=ends, gap=gap)
    assert heading.endswith(f"from {noun(records.ends, 'recorded end')}"), heading
    expect_equal([hammer[0], other[0]], ["With the last stone", "Without the last stone"])
    wins = records.wins
    check_grid(hammer[1:], ends, gap, lambda left, lead: percent(wins(left, lead)), True)
    check_grid(other[1:], ends, gap, lambda left, lead: percent(1 - wins(left, -lead)), True)


def check_card(paths, records, ends, gap, shot, min_ends):
    def cell(ends_left, lead, choices, number_hangs=False):
        calls = records.best(ends_left, lead, shot, choices)
        has_few_ends = records.has_few_ends(ends_left, lead, ALL_CALLS, min_ends)
        call_hangs = bool(records.hangs_on(ends_left, lead, shot, choices))
        is_marked = has_few_ends or number_hangs or call_hangs
        return ("=" if calls == choices else calls) + "?" * is_marked

    def back_cell(ends_left, lead):
        safe = cell(ends_left, lead, SAFE_CALLS, records.number_hangs_on_an_end(ends_left, lead))
        needed = records.shot_needed(ends_left, lead)
        if needed is None:
            return safe
        return f"{safe} 100" if needed == 100 else f"{safe:<2}{needed:>3}"

    def one_call_cell(ends_left, lead):
        call = records.one_call(ends_left, lead, shot)
        return ("=" if call == ALL_CALLS else call) + "?" * ("?" in cell(ends_left, lead, ALL_CALLS))

    options = {"ends": ends, "gap": gap, "shot": shot, "min_ends": min_ends}
    heading, front, key, back_key, back, footnote = run("card", *paths, **options)
    assert heading[1].endswith(f"from {noun(records.ends, 'recorded end')}"), heading
    check_grid(front, ends, gap, lambda ends_left, lead: cell(ends_left, lead, ALL_CALLS))
    expect_equal(key[2], shot_assumption(shot))
    check_grid(back, ends, gap, back_cell)
    assert footnote[0].endswith(f"fewer than {min_ends:,},"), footnote
    last_line = "  On the back, it also marks a number that would then move by more than 5."
    expect_equal(footnote[2:], [last_line])

    one_heading, one_front, *rest = run("card", *paths, "--one-call", **options)
    check_grid(one_front, ends, gap, one_call_cell)
    one_key = [key[0], "Of calls that are as good, the front has the simplest.", key[2]]
    one_footnote = [*footnote, "  A tie that's made or broken counts as a change."]
    expect_equal([one_heading, *rest], [heading, one_key, back_key, back, one_footnote])


def check_advice(paths, records, ends, end, lead, shot, min_ends):
    options = {"ends": ends, "end": end, "lead": lead, "shot": shot, "min_ends": min_ends}
    heading, [titles, *rows], [advice, *marks] = run("advise", *paths, **options)
    ends_left = len(range(end, ends + 1)) or 1
    end_name = f"End {end} of {ends}" if end <= ends else "An extra end"
    score = f"{end_name}, {lead_name(lead)}, with the last stone"
    expect_equal(heading, [score, shot_assumption(shot)])

    chances = records.call_chances(ends_left, lead, shot)
    expected = [[WORDING[call], percent(wins), fraction(wins)] for call, wins in chances.items()]
    expect_equal([row.rsplit(maxsplit=2) for row in rows], expected)
    calls = records.best(ends_left, lead, shot, ALL_CALLS)
    expect_equal(advice, "Advice: " + " or ".join(WORDING[call] for call in calls))

    hangs_on = records.hangs_on(ends_left, lead, shot, ALL_CALLS)
    has_few_ends = records.has_few_ends(ends_left, lead, ALL_CALLS, min_ends)
    evidence = (has_few_ends, records.ends_behind(ends_left), min_ends)
    expect_equal(marks, mark_lines(hangs_on, hangs_on, *evidence))

    marks = mark_lines(records.overturns_one_call(ends_left, lead, shot), hangs_on, *evidence)
    given = " or ".join(WORDING[call] for call in records.one_call(ends_left, lead, shot))
    expected = [heading, [titles, *rows], [f"Advice: {given}", *marks]]
    expect_equal(run("advise", *paths, "--one-call", **options), expected)


def check_shots_card(paths, records, shots, ends, gap, min_ends):
    last_stone = cache(lambda ends_left, lead: LastStone(records, shots, ends_left, lead))

    def front_cell(ends_left, lead):
        stone = last_stone(ends_left, lead)
        return (stone.best if stone.next_best else "=") + "?" * stone.is_front_marked(min_ends)

    def back_cell(ends_left, lead):
        stone = last_stone(ends_left, lead)
        mark = "?" * stone.is_back_marked(min_ends)
        return f"{stone.next_best}{mark} {percent(stone.cost)}" if stone.next_best else f"={mark}"

    _, front, key, _, back, _ = run(
        "card", *paths, shots="shots.csv", ends=ends, gap=gap, min_ends=min_ends
    )
    check_grid(front, ends, gap, front_cell)
    expect_equal(key[:-1], shot_lines(shots))
    check_grid(back, ends, gap, back_cell)


def check_shots_advice(paths, records, shots, ends, end, lead, min_ends):
    [_, *lines], [_, *rows], [advice, *marks] = run(
        "advise", *paths, shots="shots.csv", ends=ends, end=end, lead=lead, min_ends=min_ends
    )
    stone = LastStone(records, shots, len(range(end, ends + 1)) or 1, lead)
    expect_equal(lines, shot_lines(shots))
    expected = [["shot", key, percent(wins), fraction(wins)] for key, wins in stone.chances.items()]
    expect_equal([row.split() for row in rows], expected)
    expect_equal(advice, "Advice: " + " or ".join(f"shot {key}" for key in stone.best))
    evidence = (stone.has_few_ends(min_ends), records.ends_behind(stone.ends_left), min_ends)
    expect_equal(marks, mark_lines(stone.hangs_on(), stone.hangs_on(), *evidence))


def check(paths, rows, ends, gap, shot, min_ends, advise_leads, shots):
    records = Records(tally(rows))
    check_tally(paths, records, games=len(rows) // 2)
    if records.decisive == 0:
        return
    check_exact_table(paths, records, ends)
    check_percent_tables(paths, records, ends, gap)
    check_card(paths, records, ends, gap, shot, min_ends)
    write_shots(shots)
    check_shots_card(paths, records, shots, ends, gap, min_ends)
    for end in range(1, ends + 1):
        for lead in advise_leads:
            check_advice(paths, records, ends, end, lead, shot, min_ends)
            check_shots_advice(paths, records, shots, ends, end, lead, min_ends)
    for extra_end in (ends + 1, ends + 3):
        check_advice(paths, records, ends, extra_end, 0, shot, min_ends)
        check_shots_advice(paths, records, shots, ends, extra_end, 0, min_ends)


def check_repeats(header, sheets):
    """Checks that the first game that's in two sheets is refused, and renames it, until none is.
    `sheets` has the games of each path, and a game's teams are always in the same order."""
    listed = []
    for path, games in sheets.items():
        for number, game in enumerate(games):
            line = 2 + 2 * number
            for first in [place for place, earlier in listed if earlier == game]:
                command = [os.environ["PROGRAM"], "tally", *sheets]
                refusal = subprocess.run(command, capture_output=True, text=True)
                message = f"take-one: {path}: line {line}: this game is also in {first}\n"
                expect_equal((refusal.returncode, refusal.stdout, refusal.stderr), (1, "", message))
                for row in game:
                    row[0] = f"{row[0]} in {path}"
                write_sheet(path, header, sum(games, []))
            listed.append((f"{path}, at line {line}", game))


def write_sheet(path, header, rows):
    with open(path, "w", newline="") as file:
        csv.writer(file).writerows([header, *rows])


def write_shots(shots):
    columns = list({points: None for shot in shots.values() for points in shot})
    rows = [[key, f"shot {key}", *map(shot.get, columns)] for key, shot in shots.items()]
    write_sheet("shots.csv", ["key", "shot", *columns], rows)


def random_shots(rng):
    # With few results and round percentages, shots often tie.
    results = rng.choices([*range(-8, 9), *[-2, -1, 0, 1, 2] * 4], k=rng.randint(2, 9))
    step = rng.choice([1, 5, 10, 25, 25, 50])
    keys = rng.sample("ABDHTZ0129", rng.randint(2, 9))
    return {key: Counter(rng.choices(results, k=100 // step) * step) for key in keys}


def random_game(rng, name, results, columns):
    """Returns a game's two rows. Each end's result for the hammer is one of `results`."""
    hammer = rng.randrange(2)
    rows = [[name, f"Team {team}", "*" * (team == hammer)] for team in (0, 1)]
    played = rng.randint(1, columns)
    for points in rng.choices(results, k=played):
        rows[hammer].append(str(max(points, 0)))
        rows[1 - hammer].append(str(max(-points, 0)))
        if points > 0:
            hammer = 1 - hammer
    return [[*row, *["X"] * (columns - played), str(sum(map(int, row[3:])))] for row in rows]


def check_random_bonspiel(rng):
    # With so few kinds of end, calls often tie, and one side may never score.
    results = rng.choices([*range(-8, 9), *[-2, -1, -1, 0, 0, 1, 1, 2, 2] * 3], k=rng.randint(1, 7))
    columns = rng.randint(1, 10)
    header = ["game", "team", "hammer", *range(1, columns + 1), "total"]
    paths, sheets = [f"sheet{number}.csv" for number in range(rng.randint(1, 3))], {}
    for path in paths:
        games = [random_game(rng, name, results, columns) for name in range(rng.randint(1, 5))]
        write_sheet(path, header, sum(games, []))
        sheets[path] = games

    check_repeats(header, sheets)
    rows = [row for games in sheets.values() for game in games for row in game]
    records = Records(tally(rows))
    limits = [0, 0, records.decisive, records.decisive + 1, records.ends, records.ends + 1, 1000]
    check(
        paths,
        rows,
        ends=rng.randint(1, 6),
        gap=rng.randint(0, 12),
        shot=rng.choice([0, 50, 100, rng.randint(1, 99), rng.randint(1, 99)]),
        min_ends=rng.choice(limits),
        advise_leads=[-1, rng.randint(-3, 3), rng.randint(-20, 20)],
        shots=random_shots(rng),
    )


def main():
    with open(EXAMPLE) as file:
        header, *rows = csv.reader(file)
    options = {"shot": 50, "min_ends": 100, "shots": random_shots(random.Random(0))}
    check([EXAMPLE], rows, ends=8, gap=9, advise_leads=range(-4, 5), **options)

    # About 100,000 games, and a long game to advise on.
    many = [[f"{year} {row[0]}", *row[1:]] for year in range(2400) for row in rows]
    write_sheet("many.csv", header, many)
    check(["many.csv"], many, ends=12, gap=4, advise_leads=[-1], **options)

    for seed in range(100):
        history[:] = [f"seed {seed}"]
        check_random_bonspiel(random.Random(seed))


try:
    main()
except Exception:
    print(f"This began with `{history[0]}`, and failed at `{history[-1]}`.")
    raise
