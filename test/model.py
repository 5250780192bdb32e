#!/usr/bin/env python3
# Runs the built program, $PROGRAM, on matrices that are too large for the tests in src/, in a field
# of every width. It reads what's printed as a user would, and shares no code with the program.
# Each command is run on several numbers of cores, which mustn't change the schedule.
import os
import random
import re
import subprocess

rng = random.Random(1)


def multiply(a, b, polynomial):
    product = 0
    while b:
        if b & 1:
            product ^= a
        a, b = min(a << 1, (a << 1) ^ polynomial), b >> 1
    return product


def common_divisor(a, b):
    while b:
        while a.bit_length() >= b.bit_length():
            a ^= b << (a.bit_length() - b.bit_length())
        a, b = b, a
    return a


def any_polynomial(width):
    """An irreducible one, by Ben-Or's test, where the program tries every divisor."""
    while True:
        polynomial, power = (1 << width) | rng.getrandbits(width), 2
        for _ in range(width // 2):
            power = multiply(power, power, polynomial)
            if common_divisor(polynomial, power ^ 2) != 1:
                break
        else:
            return polynomial


def parity_packets(matrix, width, polynomial):
    """For each parity packet, a number with a bit for each data packet that goes into it."""
    packets = {}
    for i, row in enumerate(matrix):
        products = [multiply(entry, 1 << b, polynomial) for entry in row for b in range(width)]
        digits = [f"{product:0{width}b}" for product in reversed(products)]
        for b, column in enumerate(reversed(list(zip(*digits)))):
            packets[f"p{i}.{b}"] = int("".join(column), 2)
    return packets


def direct_cost(packets):
    return sum(max(bin(terms).count("1") - 1, 0) for terms in packets.values())


def follow(steps, shards, width):
    """Takes the XORs one at a time. Reading a buffer that was never written is a KeyError."""
    held = {f"d{n // width}.{n % width}": 1 << n for n in range(shards * width)}
    for step in steps:
        target, operator, *words = step.split()
        assert target[0] in "pt" and operator in ("=", "^="), step
        if operator == "=":
            held[target] = 0
        for source in [] if words == ["0"] else words[::2]:
            held[target] ^= held[source]
    return held


def numbers(lines):
    return [[int(word) for word in re.findall(r"\d+", line)] for line in lines]


def expect_rules(output, given, width, polynomial, scratch, scale):
    assert output.startswith(f"Matrix over GF(2^{width}), polynomial {polynomial:#x}\n")
    matrix, scaling, steps, cost = [part.splitlines()[1:] for part in output.split("\n\n")]
    matrix, (by_row, by_column) = numbers(matrix), numbers(scaling)

    assert (len(by_row), len(by_column)) == (len(given), len(given[0]))
    assert all(0 < factor < 1 << width for factor in by_row + by_column)
    assert scale == "both" or set(by_column) == {1}
    assert scale != "off" or set(by_row) == {1}
    for row, printed, factor in zip(given, matrix, by_row, strict=True):
        factors = [multiply(factor, other, polynomial) for other in by_column]
        assert printed == [multiply(*pair, polynomial) for pair in zip(row, factors)]

    held = follow(steps, len(given[0]), width)
    wanted = parity_packets(matrix, width, polynomial)
    assert {name: terms for name, terms in held.items() if name[0] == "p"} == wanted

    xors, used = "".join(steps).count("^"), sum(name[0] == "t" for name in held)
    direct = [direct_cost(parity_packets(given, width, polynomial)), direct_cost(wanted)]
    assert xors <= min(direct) and used <= scratch
    assert numbers(cost) == [[direct[0]], [direct[1]], [xors], [used, scratch]]


def run(options, given, cores):
    return subprocess.run(
        [os.environ["PROGRAM"], *options.split()],
        input="".join(" ".join(map(str, row)) + "\n" for row in given),
        env={**os.environ, "STET_CORES": str(cores)},
        stdout=subprocess.PIPE,
        text=True,
        check=True,
    ).stdout


def try_matrix(width, rows, columns, tries):
    polynomial = any_polynomial(width)
    scratch, scale = rng.choice([0, 1, 3, 16, 200]), rng.choice(["both", "both", "rows", "off"])
    few = [0, rng.getrandbits(width), rng.getrandbits(width)]
    entry = rng.choice([lambda: rng.getrandbits(width), lambda: rng.choice(few)])
    given = [[entry() for _ in range(columns)] for _ in range(rows)]
    options = f"-w {width} -p {polynomial} -s {scratch} --scale {scale} -t {tries} --seed {width}"
    print(f"{rows} by {columns}: {options}", flush=True)

    output = run(f"{options} --size 0", given, 1)
    expect_rules(output, given, width, polynomial, scratch, scale)
    assert run(f"{options} --size 0", given, 3) == output
    assert run(f"{options} --size 0", given, 4) == output


if __name__ == "__main__":
    for width in range(1, 33):
        try_matrix(width, 40 // width + 1, 2100 // width, 1)
        try_matrix(width, 1100 // width, 30 // width + 1, 1)
        try_matrix(width, 200 // width, 200 // width, 2)

        # Many tries of a small matrix end in ties, which is where the cores' order could show.
        try_matrix(width, 2, 3, 150)

    try_matrix(8, 56, 200, 1)
