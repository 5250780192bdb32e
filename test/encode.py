#!/usr/bin/env python3
# Runs the built program, $PROGRAM, on matrices that are too large for the tests in src/, in a field
# of every width. Each command is run on several numbers of cores, which mustn't change the
# schedule.
import random
import sys

sys.dont_write_bytecode = True
from helpers.algebra import any_polynomial
from helpers.printed import expect_rules
from helpers.program import matrix_text, output_of

rng = random.Random(1)


def try_matrix(width, rows, columns, tries):
    polynomial = any_polynomial(width, rng)
    scratch, scale = rng.choice([0, 1, 3, 16, 200]), rng.choice(["both", "both", "rows", "off"])
    few = [0, rng.getrandbits(width), rng.getrandbits(width)]
    entry = rng.choice([lambda: rng.getrandbits(width), lambda: rng.choice(few)])
    given = [[entry() for _ in range(columns)] for _ in range(rows)]
    options = f"-w {width} -p {polynomial} -s {scratch} --scale {scale} -t {tries} --seed {width}"
    print(f"{rows} by {columns}: {options}", flush=True)

    output = output_of(f"{options} --size 0", matrix_text(given), 1)
    expect_rules(output, given, width, polynomial, scratch, scale)
    assert output_of(f"{options} --size 0", matrix_text(given), 3) == output
    assert output_of(f"{options} --size 0", matrix_text(given), 4) == output


for width in range(1, 33):
    try_matrix(width, 40 // width + 1, 2100 // width, 1)
    try_matrix(width, 1100 // width, 30 // width + 1, 1)
    try_matrix(width, 200 // width, 200 // width, 2)

    # Many tries of a small matrix end in ties, which is where the cores' order could show.
    try_matrix(width, 2, 3, 150)

try_matrix(8, 56, 200, 1)
