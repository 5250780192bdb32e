# Reads what the program prints, as a user would. It shares no code with the program.
import re
from typing import NamedTuple

from .algebra import data_packets, direct_cost, multiply, parity_packets, unknowns

# The sections that each job prints, in order. If it was timed, Speed follows them.
ENCODING = ["Matrix", "Scaling", "Schedule", "Cost"]
REPAIR = ["Repair", "Matrix", "Schedule", "Cost"]


class Section(NamedTuple):
    heading: str
    lines: list[str]


def sections(output, layout, timed=False):
    """An output's sections, by the first word of each heading. It has to have just these."""
    parts = [Section(top, rest) for top, *rest in map(str.splitlines, output.split("\n\n"))]
    names = [part.heading.split()[0] for part in parts]
    assert names == (layout + ["Speed"] if timed else layout), names
    return dict(zip(names, parts))


def sections_text(parts):
    """Joins sections up again, with no line end after the last."""
    return "\n\n".join("\n".join([part.heading, *part.lines]) for part in parts)


def numbers(lines):
    return [[int(word) for word in re.findall(r"\d+", line)] for line in lines]


def count_xors(steps):
    return "".join(steps).count("^")


class BadStep(Exception):
    pass


def follow(steps, start, may_write):
    """What the buffers hold after the steps, given what those in start hold before them.

    A step may only write where may_write allows, and only read a buffer that's in start or has
    been written. Its target can't be among its sources, so it gives the same whether it's taken
    all at once or an XOR at a time.
    """
    held = dict(start)
    for step in steps:
        target, operator, *words = step.split()
        sources = [] if words == ["0"] else words[::2]
        if operator not in ("=", "^=") or not may_write(target) or target in sources:
            raise BadStep(step)

        total = 0
        for name in [target, *sources] if operator == "^=" else sources:
            if name not in held:
                raise BadStep(step)
            total ^= held[name]
        held[target] = total
    return held


def follow_encoding(steps, shards, width):
    """The steps start with the data alone, and may write to parity and scratch."""
    return follow(steps, unknowns(data_packets(shards, width)), lambda name: name[0] in "pt")


def expect_rules(output, given, width, polynomial, scratch, scale):
    parts = sections(output, ENCODING)
    assert parts["Matrix"].heading == f"Matrix over GF(2^{width}), polynomial {polynomial:#x}"
    matrix, steps = numbers(parts["Matrix"].lines), parts["Schedule"].lines

    by_row, by_column = numbers(parts["Scaling"].lines)
    assert (len(by_row), len(by_column)) == (len(given), len(given[0]))
    assert all(0 < factor < 1 << width for factor in by_row + by_column)
    assert scale == "both" or set(by_column) == {1}
    assert scale != "off" or set(by_row) == {1}
    for row, printed, factor in zip(given, matrix, by_row, strict=True):
        factors = [multiply(factor, other, polynomial) for other in by_column]
        assert printed == [multiply(*pair, polynomial) for pair in zip(row, factors)]

    held = follow_encoding(steps, len(given[0]), width)
    wanted = parity_packets(matrix, width, polynomial)
    assert {name: terms for name, terms in held.items() if name[0] == "p"} == wanted

    xors, used = count_xors(steps), sum(name[0] == "t" for name in held)
    direct = [direct_cost(parity_packets(given, width, polynomial)), direct_cost(wanted)]
    assert xors <= min(direct) and used <= scratch
    assert numbers(parts["Cost"].lines) == [[direct[0]], [direct[1]], [xors], [used, scratch]]
