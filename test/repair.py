#!/usr/bin/env python3
# Encodes with the built program, $PROGRAM, and repairs from the saved output. It works out the
# choices for itself, and follows each printed repair from the survivors' packets alone.
import itertools
import random
import re
import sys
import time

sys.dont_write_bytecode = True
from helpers.algebra import any_polynomial, direct_cost, multiply, parity_packets
from helpers.printed import (
    ENCODING, REPAIR, Section, count_xors, follow, numbers, sections, sections_text,
)
from helpers.program import matrix_text, output_of, run

rng, field_rng = random.Random(2), random.Random(1)


class Code:
    def __init__(self, given, width):
        self.width, self.polynomial = width, any_polynomial(width, field_rng)
        self.field = f"-w {width} -p {self.polynomial}"
        self.saved = output_of(f"{self.field} -t 1 --size 1", matrix_text(given))
        rows = numbers(sections(self.saved, ENCODING, timed=True)["Matrix"].lines)
        self.data = [f"d{j}" for j in range(len(rows[0]))]
        self.parity = [f"p{i}" for i in range(len(rows))]
        units = [[int(name == other) for other in self.data] for name in self.data]
        self.rows = dict(zip(self.data + self.parity, units + rows))

    def times(self, factor, row):
        return [multiply(entry, factor, self.polynomial) for entry in row]

    def solve(self, lost, chosen, shard):
        """The shard's factor for each survivor, or None. It's for small fields."""
        # Each equation lists multiples of these that add up to zero.
        names = self.data + list(chosen) + ["wanted"]
        sides = [*chosen, shard]
        equations = [self.rows[side] + [int(side == other) for other in sides] for side in sides]
        for j in [j for j, name in enumerate(self.data) if name in lost]:
            pivot = next((row for row in equations[:-1] if row[j]), None)
            if pivot:
                equations.remove(pivot)
                multiples = (self.times(factor, pivot) for factor in range(1 << self.width))
                by_entry = {row[j]: row for row in multiples}
                equations = [[a ^ b for a, b in zip(row, by_entry[row[j]])] for row in equations]
            elif equations[-1][j]:
                return None
        return dict(zip(names, equations[-1]))

    def shortlist(self, lost, wanted):
        survivors = [name for name in self.parity if name not in lost]
        choices = []
        for size in range(len(lost) + 1):
            for chosen in itertools.combinations(survivors, size):
                parity = [int(name[1:]) for name in chosen]
                if any(set(choice[2]) < set(parity) for choice in choices):
                    continue
                sums = [self.solve(lost, chosen, shard) for shard in wanted]
                if all(sums):
                    reads = [name for name in self.rows if any(row.get(name) for row in sums)]
                    matrix = [[row[name] for name in reads] for row in sums]
                    cost = direct_cost(parity_packets(matrix, self.width, self.polynomial))
                    choices.append((len(reads), cost, parity, reads, matrix))
        return [choice[3:] for choice in sorted(choices) if choice[0] == min(choices)[0]][:8]

    def packets(self, names):
        """What these shards' packets hold, with a bit for each data packet."""
        terms = parity_packets([self.rows[name] for name in names], self.width, self.polynomial)
        bits = range(self.width)
        return {f"{name}.{b}": terms[f"p{i}.{b}"] for i, name in enumerate(names) for b in bits}


def expect_repair_rules(parts, code, lost, wanted, scratch):
    matrix, steps = numbers(parts["Matrix"].lines), parts["Schedule"].lines
    rebuilds, reads = [re.findall(r"[dp]\d+", line) for line in parts["Repair"].lines]
    assert rebuilds == wanted and not set(reads) & set(lost)

    # The steps start with just the shards that are listed, so they can't read any other.
    expected = code.packets(wanted)
    may_write = lambda name: name in expected or (name[0] == "t" and int(name[1:]) < scratch)
    held = follow(steps, code.packets(reads), may_write)
    assert {name: held[name] for name in expected} == expected
    assert count_xors(steps) <= direct_cost(parity_packets(matrix, code.width, code.polynomial))


def output_for(code, reads, matrix, wanted, options):
    """The XORs and the text that --scale off gives for a repair matrix, with the real names."""
    unscaled = output_of(f"{code.field} --scale off {options}", matrix_text(matrix))
    parts = sections(unscaled, ENCODING)
    real = {"d": reads, "p": wanted}
    rename = lambda name: real[name[1]][int(name[2])]
    steps = [re.sub(r"([dp])(\d+)", rename, step) for step in parts["Schedule"].lines]
    schedule = Section(parts["Schedule"].heading, steps)
    summary = [f"  rebuilds  {' '.join(wanted)}", f"  reads     {' '.join(reads)}"]
    text = sections_text([Section("Repair", summary), parts["Matrix"], schedule, parts["Cost"]])
    return count_xors(steps), f"{text}\n"


def try_small_code():
    width, data, parity = rng.randint(1, 5), rng.randint(1, 12), rng.choice([2, 3, 4, 6, 12, 14])
    density = rng.choice([0.3, 0.7, 1, 1])
    entry = lambda: rng.randrange(1, 1 << width) if rng.random() < density else 0
    code = Code([[entry() for _ in range(data)] for _ in range(parity)], width)
    in_order = lambda names: [name for name in code.rows if name in names]
    lost = rng.sample(list(code.rows), rng.randint(1, min(5, data + parity)))
    wanted = lost[:rng.randint(1, 5)]
    scratch = rng.choice([0, 1, 16])
    options = f"-s {scratch} --seed {rng.randrange(9)} {rng.choice(['', '-t 1', '-t 3'])} --size 0"
    command = f"--lost {','.join(lost)} --want {','.join(wanted)} {options}"
    print(f"{data}+{parity}: {code.field} {command}", flush=True)
    ran, wanted = run(command, code.saved, rng.randint(1, 4)), in_order(wanted)

    survivors = [name for name in code.parity if name not in lost]
    if beyond := [shard for shard in wanted if not code.solve(lost, survivors, shard)]:
        message = f"xorsched: can't rebuild {' '.join(beyond)}\n"
        assert (ran.returncode, ran.stdout, ran.stderr) == (4, "", message)
        return "beyond repair"

    assert ran.returncode == 0, ran.stderr
    expect_repair_rules(sections(ran.stdout, REPAIR), code, lost, wanted, scratch)
    if len(lost) > 1 and len(survivors) > 12:
        assert output_of(command, code.saved) == ran.stdout
        return "any choice"

    shortlist = code.shortlist(lost, wanted)
    if not shortlist[0][0]:
        assert "  reads     none\n" in ran.stdout
        return "no reads"

    outputs = [output_for(code, *choice, wanted, options) for choice in shortlist]
    best = min(outputs, key=lambda output: output[0])
    assert ran.stdout == best[1]
    return "the first won" if best == outputs[0] else "a later one won"


assert len({try_small_code() for _ in range(300)}) == 5

large = Code([[rng.getrandbits(16) for _ in range(200)] for _ in range(20)], 16)

# The second leaves 12 parity shards, and so 924 choices.
for lost in large.data[::10], large.data[:6] + large.parity[:8]:
    started = time.monotonic()
    ran = run(f"--lost {','.join(lost)}", large.saved)
    seconds = time.monotonic() - started
    print(f"{len(lost)} of 200+20: {seconds:.2f} s")
    assert ran.returncode == 0 and ran.stdout.count("GB/s") == 6 and seconds < 60
    expect_repair_rules(sections(ran.stdout, REPAIR, timed=True), large, lost, lost, 16)
