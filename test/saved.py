#!/usr/bin/env python3
# Gives saved outputs back to the built program, $PROGRAM, both intact and edited. It follows each
# one's steps for itself, and expects the file to open just if they compute its matrix.
import random
import re
import sys
import time

sys.dont_write_bytecode = True
from helpers.algebra import any_polynomial, data_packets, parity_packets, unknowns
from helpers.printed import ENCODING, BadStep, follow, numbers, sections, sections_text
from helpers.program import matrix_text, output_of, run

rng, field_rng = random.Random(4), random.Random(1)


def encoded(rows, columns, width, polynomial, options):
    given = [[rng.getrandbits(width) for _ in range(columns)] for _ in range(rows)]
    return output_of(f"--size 0 -w {width} -p {polynomial} {options}", matrix_text(given))


def computes(steps, matrix, width, polynomial):
    """Every buffer starts with a bit of its own, so relying on what it held shows in the parity."""
    rows = numbers(matrix)
    wanted = parity_packets(rows, width, polynomial)
    writable = list(wanted) + [f"t{n}" for n in range(64)]
    start = unknowns(data_packets(len(rows[0]), width) + writable)
    try:
        held = follow(steps, start, lambda name: name in writable)
    except BadStep:
        return False
    return all(held[name] == terms for name, terms in wanted.items())


def make_edit(matrix, steps, width):
    """Some of these are harmless, such as swapping two steps that have nothing in common."""
    lines = rng.choice([matrix, steps, steps])
    at, other = rng.randrange(len(lines)), rng.randrange(len(lines))
    kind = rng.choice(["drop", "repeat", "swap", "change"])
    if kind == "drop" and len(lines) > 1:
        del lines[at]
    elif kind == "repeat":
        lines.insert(other, lines[at])
    elif kind == "swap":
        lines[at], lines[other] = lines[other], lines[at]
    elif lines is matrix:
        lines[at] = re.sub(r"\d+$", str(rng.getrandbits(width)), lines[at])
    else:
        lines[at] = re.sub(r"d\d+", f"d{rng.randrange(7)}", lines[at], count=1)


def try_edited(width):
    polynomial, options = any_polynomial(width, field_rng), f"-t 1 -s {rng.choice([0, 2, 64])}"
    saved = encoded(rng.randint(1, 4), rng.randint(1, 6), width, polynomial, options)
    parts = sections(saved, ENCODING)
    matrix, steps = parts["Matrix"].lines, parts["Schedule"].lines
    make_edit(matrix, steps, width)
    text = sections_text(parts.values())
    again, repair = run("--size 0 -t 1 -s 1", text), run("--size 0 -t 1 -s 1 --lost p0", text)
    if not computes(steps, matrix, width, polynomial):
        for ran in again, repair:
            assert (ran.returncode, ran.stdout) == (2, "") and "damaged" in ran.stderr, text
        return "damaged"

    assert again.returncode == repair.returncode == 0, text
    new_steps = sections(again.stdout, ENCODING)["Schedule"].lines
    assert computes(new_steps, matrix, width, polynomial), text
    return "opened"


outcomes = {try_edited(width) for width in range(1, 33) for _ in range(10)}
assert outcomes == {"damaged", "opened"}

large = encoded(20, 200, 16, 0x1100B, "-t 1 -s 64")
matrix = sections(large, ENCODING)["Matrix"].lines
started = time.monotonic()
again = output_of("--size 0 -t 1 -s 2", large)
print(f"200+20 again: {time.monotonic() - started:.2f} s")
assert computes(sections(again, ENCODING)["Schedule"].lines, matrix, 16, 0x1100B)
assert again == output_of("--size 0 -t 1 -s 2 -w 16 --scale off", "\n".join(matrix))
assert "damaged" in run("--size 0 --lost d0", large[:large.rindex(" ^ ")]).stderr
