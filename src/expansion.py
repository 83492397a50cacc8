"""Expands nested blends exactly. expansion.stet declares what's passed and returned."""
from collections import defaultdict
from fractions import Fraction
from math import lcm

from stet import Contents, Shares


def parts_of(contents):
    """Returns each part's position in the trace, and its fraction of the whole by weight."""
    match contents:
        case Contents.formula(lines):
            total = sum(line.mass for line in lines)
            return [(line.item, Fraction(line.mass, total)) for line in lines]
        case Contents.composition(lines):
            return [(line.item, Fraction(line.top) / 100) for line in lines]
        case Contents.substance | Contents.no_data:
            return []
    raise ValueError(f"unknown contents: {contents}")


def over_one_denominator(fractions):
    whole = lcm(*(fraction.denominator for fraction in fractions))
    return Shares([each.numerator * (whole // each.denominator) for each in fractions], whole)


def expand(trace, limit_count):
    # For each item, the fraction of it that counts toward each limit. An item comes after its
    # parts, so each is worked out once, however many routes lead to it.
    expanded = []
    for item in trace.items:
        totals = defaultdict(Fraction)
        for part, fraction in parts_of(item.contents):
            for limit, share in expanded[part].items():
                totals[limit] += fraction * share
        if item.limit is not None:
            totals[item.limit] += 1
        expanded.append(totals)

    return [
        over_one_denominator([expanded[root].get(limit, 0) for root in trace.roots])
        for limit in range(limit_count)
    ]
