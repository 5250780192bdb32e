#!/usr/bin/env python3
# Runs the built program, $PROGRAM, on the matrices that a storage team compares, and prints the
# time and memory that each took. All that it prints before the speeds has to be what the first,
# slow search printed, so that nobody's stored parity changes with a faster build.
import hashlib
import os
import subprocess
import sys
import tempfile
import time

sys.dont_write_bytecode = True
from helpers.algebra import inverse, multiply
from helpers.program import command, matrix_text

POLYNOMIALS = {8: 0x11D, 16: 0x1100B}


def cauchy(data, parity, width=8):
    entry = lambda i, j: inverse(i ^ (parity + j), width, POLYNOMIALS[width])
    return [[entry(i, j) for j in range(data)] for i in range(parity)]


def decoder(code):
    """The matrix that rebuilds the first data shards from the other ones and all the parity."""
    lost, data, polynomial = len(code), len(code[0]), POLYNOMIALS[8]
    rows = [row + [int(i == j) for j in range(lost)] for i, row in enumerate(code)]
    for i in range(lost):
        factor = inverse(rows[i][i], 8, polynomial)
        rows[i] = [multiply(x, factor, polynomial) for x in rows[i]]
        for j in set(range(lost)) - {i}:
            rows[j] = [x ^ multiply(y, rows[j][i], polynomial) for x, y in zip(rows[j], rows[i])]
    return [row[lost:data + lost] for row in rows]


LOAD = [
    ("10+4", cauchy(10, 4), "--tries 5000 --size 1G", "3c66f46b"),
    ("20+8", cauchy(20, 8), "--tries 1000 --size 1G", "2add5ced"),
    ("rebuild", decoder(cauchy(20, 8)), "--scale off -s 4 --tries 1000 --size 1G", "4e5c6285"),
    ("64+64", cauchy(64, 64), "--size 64M", "c71007e7"),
    ("200+20", cauchy(200, 20, 16), "--bits 16 --size 64M", "ffc1c73c"),
]

for name, matrix, options, expected in LOAD:
    with tempfile.TemporaryFile("w+") as given, tempfile.TemporaryFile("w+") as output:
        given.write(matrix_text(matrix))
        given.seek(0)
        started = time.monotonic()
        child = subprocess.Popen(command(options), stdin=given, stdout=output)
        _, status, usage = os.wait4(child.pid, 0)
        print(f"{name:8}{time.monotonic() - started:6.2f} s{usage.ru_maxrss >> 10:6} MB")
        output.seek(0)
        solution, _, speeds = output.read().partition("\nSpeed")

    if status != 0 or speeds.count("GB/s") != 6:
        sys.exit(f"{name}: it didn't finish")
    if not hashlib.md5(solution.encode()).hexdigest().startswith(expected):
        sys.exit(f"{name}: the matrix, the schedule or the cost has changed")
