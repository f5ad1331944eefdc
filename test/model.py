"""A plain model of the rules in SPEC.md, README.md and NOTES.md, for cross_check.py. It uses
fractions, and shares nothing with the program."""
from collections import Counter
from fractions import Fraction
from functools import cache
from math import prod

ALL_CALLS, SAFE_CALLS = "1B2", "1B"
SIMPLEST_FIRST = ["1", "B", "2"]


def tally(rows):
    """Counts each result for the hammer. The rows have a 0 for no score, and end with a total."""
    results = Counter()
    for top, bottom in zip(rows[0::2], rows[1::2]):
        last, other = (top, bottom) if top[2] == "*" else (bottom, top)
        for column in range(3, len(top) - 1):
            if top[column].isdigit():
                results[int(last[column]) - int(other[column])] += 1
                if last[column] != "0":
                    last, other = other, last
    return results


class Records:
    """The chances of the team with the hammer. `ends_left` counts the end that's being played."""

    def __init__(self, results):
        self.results = results
        self.ends = sum(results.values())
        self.scored = sum(count for points, count in results.items() if points > 0)
        self.stolen = sum(count for points, count in results.items() if points < 0)
        self.decisive = self.scored + self.stolen

    @cache
    def wins(self, ends_left, lead):
        if ends_left == 0:
            return Fraction(self.scored, self.decisive) if lead == 0 else Fraction(lead > 0)
        chances = (n * self.after(ends_left, lead, points) for points, n in self.results.items())
        return sum(chances) / self.ends

    @cache
    def after(self, ends_left, lead, points):
        if points > 0:
            return 1 - self.wins(ends_left - 1, -lead - points)
        return self.wins(ends_left - 1, lead + points)

    def call_chances(self, ends_left, lead, shot):
        one, blank, two, miss = (self.after(ends_left, lead, points) for points in (1, 0, 2, -1))
        return {"1": one, "B": blank, "2": (shot * two + (100 - shot) * miss) / 100}

    def best(self, ends_left, lead, shot, choices):
        chances = self.call_chances(ends_left, lead, shot)
        highest = max(chances[call] for call in choices)
        return "".join(call for call in choices if chances[call] == highest)

    def one_call(self, ends_left, lead, shot):
        """The simplest of the best calls, or all three if they're all certain to lose."""
        chances = self.call_chances(ends_left, lead, shot)
        if not any(chances.values()):
            return ALL_CALLS
        return min(chances, key=lambda call: (-chances[call], SIMPLEST_FIRST.index(call)))

    @cache
    def shot_needed(self, ends_left, lead):
        # Trying every percentage is much quicker in whole numbers than in fractions.
        chances = [self.after(ends_left, lead, points) for points in (1, 0, 2, -1)]
        whole = prod(chance.denominator for chance in chances)
        one, blank, two, miss = (int(chance * whole) for chance in chances)
        safe = 100 * max(one, blank)
        return next((shot for shot in range(101) if shot * two + (100 - shot) * miss > safe), None)

    def ends_behind(self, ends_left):
        return self.decisive if ends_left == 1 else self.ends

    def is_settled(self, ends_left, lead, choices):
        weighs_an_extra_end = lead == -1 and "2" in choices
        return ends_left == 1 and self.scored > 0 and self.stolen > 0 and not weighs_an_extra_end

    def has_few_ends(self, ends_left, lead, choices, min_ends):
        is_settled = self.is_settled(ends_left, lead, choices)
        return not is_settled and self.ends_behind(ends_left) < min_ends

    @cache
    def without(self, struck):
        return Records(self.results - Counter([struck]))

    def hangs_on(self, ends_left, lead, shot, choices):
        """Returns each result that the advice wouldn't survive one fewer of."""
        if self.is_settled(ends_left, lead, choices):
            return []
        calls = self.best(ends_left, lead, shot, choices)
        return [
            struck
            for struck in sorted(self.results)
            if self.without(struck).decisive == 0
            or self.without(struck).best(ends_left, lead, shot, choices) != calls
        ]

    def overturns_one_call(self, ends_left, lead, shot):
        """Returns each result of which one fewer would change the one call, or leave no score."""
        call = self.one_call(ends_left, lead, shot)
        return [
            struck
            for struck in sorted(self.results)
            if self.without(struck).decisive == 0
            or self.without(struck).one_call(ends_left, lead, shot) != call
        ]

    def number_hangs_on_an_end(self, ends_left, lead):
        """Whether one end fewer would move the number on the back by more than 5."""

        def number(records):
            needed = records.shot_needed(ends_left, lead) if records.decisive else None
            return 101 if needed is None else needed

        moves = (number(self.without(struck)) - number(self) for struck in self.results)
        return not self.is_settled(ends_left, lead, ALL_CALLS) and max(map(abs, moves)) > 5


# Stands in for "any records with a steal and a score by the hammer".
SIZES = (1, 2, 7, 10**6)
ANY_RECORDS = [Records(Counter({2: scored, -1: stolen})) for scored in SIZES for stolen in SIZES]


class LastStone:
    """One last stone with a skip's own shots. `shots` has the percentage of each result, by key."""

    def __init__(self, records, shots, ends_left, lead):
        self.records, self.shots, self.ends_left, self.lead = records, shots, ends_left, lead
        self.chances = {
            key: sum(n * records.after(ends_left, lead, points) for points, n in shot.items()) / 100
            for key, shot in shots.items()
        }
        highest, *lower = sorted(set(self.chances.values()), reverse=True)
        self.best = self.keys_with(highest)
        self.next_best = self.keys_with(lower[0]) if lower else ""
        self.cost = highest - lower[0] if lower else 0

    def keys_with(self, chance):
        return "".join(key for key in self.shots if self.chances[key] == chance)

    @cache
    def on(self, records):
        """The same stone on other records, or None if they give no table."""
        if records.decisive:
            return LastStone(records, self.shots, self.ends_left, self.lead)

    def is_settled(self, answer):
        if self.ends_left > 1 or self.records.scored == 0 or self.records.stolen == 0:
            return False
        return all(answer(self.on(records)) == answer(self) for records in ANY_RECORDS)

    def recounts(self):
        results = sorted(self.records.results)
        return {struck: self.on(self.records.without(struck)) for struck in results}

    def has_few_ends(self, min_ends):
        is_settled = self.is_settled(lambda stone: stone.best)
        return not is_settled and self.records.ends_behind(self.ends_left) < min_ends

    def hangs_on(self):
        if self.is_settled(lambda stone: stone.best):
            return []
        recounts = self.recounts().items()
        return [struck for struck, stone in recounts if not stone or stone.best != self.best]

    def is_front_marked(self, min_ends):
        return self.has_few_ends(min_ends) or bool(self.hangs_on())

    def is_back_marked(self, min_ends):
        if self.is_settled(lambda stone: (stone.best, stone.next_best, stone.cost)):
            return False
        if self.records.ends_behind(self.ends_left) < min_ends:
            return True
        return self.is_front_marked(min_ends) or any(
            stone.next_best != self.next_best or abs(stone.cost - self.cost) > Fraction(5, 100)
            for stone in self.recounts().values()
        )
