# Reads what the program prints, as a user would. It shares no code with the program.
import re

from .algebra import direct_cost, multiply, parity_packets


def follow(steps, shards, width):
    """Takes the XORs one at a time. Reading a buffer that was never written is a KeyError."""
    held = {f"d{n // width}.{n % width}": 1 << n for n in range(shards * width)}
    for step in steps:
        target, operator, *words = step.split()
        assert target[0] in "pt" and operator in ("=", "^="), step
        if operator == "=":
            held[target] = 0
        for source in [] if words == ["0"] else words[::2]:
            held[target] ^= held[source]
    return held


def numbers(lines):
    return [[int(word) for word in re.findall(r"\d+", line)] for line in lines]


def expect_rules(output, given, width, polynomial, scratch, scale):
    assert output.startswith(f"Matrix over GF(2^{width}), polynomial {polynomial:#x}\n")
    matrix, scaling, steps, cost = [part.splitlines()[1:] for part in output.split("\n\n")]
    matrix, (by_row, by_column) = numbers(matrix), numbers(scaling)

    assert (len(by_row), len(by_column)) == (len(given), len(given[0]))
    assert all(0 < factor < 1 << width for factor in by_row + by_column)
    assert scale == "both" or set(by_column) == {1}
    assert scale != "off" or set(by_row) == {1}
    for row, printed, factor in zip(given, matrix, by_row, strict=True):
        factors = [multiply(factor, other, polynomial) for other in by_column]
        assert printed == [multiply(*pair, polynomial) for pair in zip(row, factors)]

    held = follow(steps, len(given[0]), width)
    wanted = parity_packets(matrix, width, polynomial)
    assert {name: terms for name, terms in held.items() if name[0] == "p"} == wanted

    xors, used = "".join(steps).count("^"), sum(name[0] == "t" for name in held)
    direct = [direct_cost(parity_packets(given, width, polynomial)), direct_cost(wanted)]
    assert xors <= min(direct) and used <= scratch
    assert numbers(cost) == [[direct[0]], [direct[1]], [xors], [used, scratch]]
