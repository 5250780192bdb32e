#!/usr/bin/env python3
# Runs the built program, $PROGRAM, with --plain. Its answer has to be the one for dividing the
# columns by hand, and following the printed steps has to give the shard a plain XOR.
import os
import random
import sys
import time

sys.dont_write_bytecode = True
from helpers.algebra import any_polynomial, direct_cost, inverse, multiply, parity_packets
from helpers.printed import (
    ENCODING, REPAIR, count_xors, expect_rules, follow_encoding, numbers, sections,
)
from helpers.program import matrix_text, output_of, run

rng, field_rng = random.Random(3), random.Random(1)


def try_matrix(given, width, row):
    polynomial, scratch = any_polynomial(width, field_rng), rng.choice([0, 1, 16])
    options = f"-w {width} -p {polynomial} -s {scratch} -t 2 --seed {rng.randrange(9)} --size 0"
    started = time.monotonic()
    ran = run(f"{options} --plain p{row}", matrix_text(given))
    seconds = time.monotonic() - started
    print(f"{len(given)} by {len(given[0])}: {options} --plain p{row}: {seconds:.2f} s", flush=True)

    factors = [inverse(entry or 1, width, polynomial) for entry in given[row]]
    divided = [[multiply(*pair, polynomial) for pair in zip(line, factors)] for line in given]
    by_hand = output_of(f"{options} --scale rows", matrix_text(divided))
    steps = sections(by_hand, ENCODING)["Schedule"].lines
    if count_xors(steps) > direct_cost(parity_packets(given, width, polynomial)):
        assert (ran.returncode, ran.stdout) == (2, "")
        assert f"--plain: the best schedule found takes {count_xors(steps)} XORs" in ran.stderr
        return "too costly"

    assert ran.returncode == 0, ran.stderr
    parts = sections(ran.stdout, ENCODING)
    assert parts["Schedule"].lines == steps
    expect_rules(ran.stdout, given, width, polynomial, scratch, "both")
    by_row, by_column = numbers(parts["Scaling"].lines)
    assert by_row[row] == 1 and by_column == factors

    held = follow_encoding(steps, len(factors), width)
    members = [j for j, entry in enumerate(given[row]) if entry]
    for packet in range(width):
        assert held[f"p{row}.{packet}"] == sum(held[f"d{j}.{packet}"] for j in members)
    return "plain"


def try_small_matrix(width):
    # Rows of 0s and 1s are the ones that dividing makes denser.
    rows, columns, bits = rng.randint(1, 6), rng.randint(1, 8), rng.choice([1, width])
    given = [[rng.getrandbits(bits) for _ in range(columns)] for _ in range(rows)]
    row = rng.randrange(rows)
    given[row] = [rng.getrandbits(width) if rng.random() < 0.8 else 0 for _ in range(columns)]
    return try_matrix(given, width, row)


outcomes = {try_small_matrix(width) for width in range(1, 33) for _ in range(6)}
assert outcomes == {"plain", "too costly"}
assert try_matrix([[rng.getrandbits(16) for _ in range(200)] for _ in range(20)], 16, 19) == "plain"
assert try_matrix([[rng.getrandbits(8) for _ in range(300)] for _ in range(4)], 8, 1) == "plain"

# From the example's saved output, each data shard is rebuilt as the XOR of ten survivors.
with open(os.path.join(os.path.dirname(__file__), "../examples/cauchy-10-4.txt")) as file:
    example = file.read()

for row in range(4):
    saved = output_of(f"--plain p{row}", example)
    assert saved.count("GB/s") == 6
    for lost in range(10):
        repair = output_of(f"--lost d{lost} --size 0", saved)
        reads = [f"d{j}" for j in range(10) if j != lost] + [f"p{row}"]
        assert f"  reads     {' '.join(reads)}\n" in repair
        assert count_xors(sections(repair, REPAIR)["Schedule"].lines) == 72
