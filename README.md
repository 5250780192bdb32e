# xorsched

An erasure code stores parity shards beside your data shards, so that lost ones can be rebuilt.
Nearly all of that work is XORing buffers together, and many of the XORs repeat each other. xorsched
takes the code's matrix and prints a *schedule*, which is a short sequence of XORs that works out
the parity within a limit on scratch buffers. It also prints schedules that rebuild lost shards.

The command never touches your shards: the steps are for your own encoder to follow. It tries them
on random data, and compares their speed with that of the *direct method*, which shares no work.

## Getting started
From the top of this repository, build the command, encode a code with 10 data shards and 4 parity
shards, and save the output. Then use that file to get the steps that rebuild data shard 3:

    stet release -o out/xorsched
    out/xorsched examples/cauchy-10-4.txt > code.txt
    out/xorsched --lost d3 code.txt

The schedule in code.txt takes 394 XORs and 3 scratch buffers, where the direct method takes 1,256
XORs. The last command prints a schedule that rebuilds d3 from ten survivors, in 103 XORs.

**Keep code.txt for as long as you keep the parity, because it is your code.** To save XORs, the
command *scales* your matrix, by multiplying its rows and columns by nonzero factors. So the parity
that you store is that of the matrix in code.txt, and a repair has to start from that file.

## The matrix
Give a line for each parity shard, with an entry for each data shard, in a file or on standard
input. Entries are decimal or `0x` hexadecimal, between spaces, tabs or commas, and `#` starts a
comment. In place of this bare matrix, you can give [a saved output](#saving-your-code).

- A decimal with a leading zero, such as `01`, is refused, as it may be hexadecimal with no `0x`.
  That can't always be noticed: **`10 20` is decimal.**
- Write each zero as `0`. A blank cell before a comma is refused. In a row without commas, so is a
  tab before the first entry, or two tabs between entries. Tabs after the last entry are ignored,
  and so is a line with nothing else.

## The options
| Option | Meaning | Default |
|-|-|-|
| `-w`, `--bits W` | The field is GF(2^W), for W from 1 to 32 | 8 |
| `-p`, `--polynomial P` | The field's polynomial, with its top bit | Jerasure's: 0x11d for 8 bits |
| `-s`, `--scratch N` | The most scratch buffers to use | 16 |
| `--scale both\|rows\|off` | What may be multiplied by nonzero factors | both, or off for a saved output |
| `--plain SHARD` | Make this parity shard, such as `p0`, a plain XOR of the data | |
| `-t`, `--tries N` | How often to search | 3 to 255, by the matrix's size |
| `--seed N` | For the search's choices and the random data | 0 |
| `--size BYTES` | How much data to run on, such as 64M, or 0 for no run | 1M |
| `--lost SHARDS` | Rebuild these shards, such as `d2,d5,p1`, instead of encoding | |
| `--want SHARDS` | Rebuild only these of the lost shards | all of them |

**Scaling changes the parity.** The scaled code repairs the same losses, but you have to decode with
the printed matrix, and other options can give another one. To keep a code that this command made,
give its saved output. For a matrix that's in use just as it is, or a decoding matrix, pass
`--scale off`. That's also worth trying on a sparse matrix, where it can save a few more XORs.

A run that fails ends with one of these exit codes:

| Code | What happened |
|-|-|
| 1 | A bug in the search gave an answer that [the checks refused](#if-a-check-fails). |
| 2 | An option or the input was refused. |
| 3 | The output couldn't be written. |
| 4 | A wanted shard is beyond repair. |
| 101 | The program panicked. |
| 102 | The system refused the memory. If `--size` was too large, the schedule is already printed. |

## The schedule
This is the whole output for a small code, with `--size 0` to leave out the speeds:

    $ printf '1 1 1\n1 2 3\n' | out/xorsched --bits 3 --size 0
    Matrix over GF(2^3), polynomial 0xb
      4 2 5
      1 1 1

    Scaling (each entry is the given one times its row's factor and its column's)
      rows     3 2
      columns  5 7 3

    Schedule (dJ.B is packet B of data shard J, pI.B is parity, tN is scratch)
      t0 = d0.1 ^ d2.1
      p0.0 = d1.2 ^ d2.0 ^ t0
      p1.1 = d1.1 ^ t0
      t0 = d0.0 ^ d2.0
      p0.2 = d0.2 ^ d1.1 ^ t0
      p1.0 = d1.0 ^ t0
      p1.2 = d0.2 ^ d1.2 ^ d2.2
      p0.1 = d0.1 ^ d1.0 ^ p1.2

    Cost (the schedule was checked symbolically against the matrix above)
      XORs, direct as given   17
      XORs, direct as scaled  16
      XORs in the schedule    12
      scratch buffers         1 of 16 allowed

Each shard is cut into W packets, and packet B holds bit B of its field elements, as in Jerasure's
bit-matrix codes. `^=` adds to what a buffer holds, and `= 0` clears it. A copy counts as no XOR.
The direct method works out each parity packet by itself, from the data packets.

## Saving your code
A saved output, such as code.txt above, serves for more than repairs. You can also give it to get
another schedule for the same parity:

    out/xorsched --scratch 2 code.txt > less-scratch.txt

That command prints what `--scale off` gives for the saved matrix, width and polynomial. With
a saved output, `--scale both`, `--scale rows` and `--plain` are refused, and so is a `--bits` or
`--polynomial` that disagrees. A repair's output is refused too.

A saved output is refused as damaged, with exit code 2, unless its steps compute exactly its matrix.
They may use more scratch buffers than you now allow. Its factors aren't checked, and nor are the
sections after the steps, which may be missing.

## A plain parity shard
To make the loss of one data shard cheaper to repair, encode with `--plain`:

    out/xorsched --plain p0 examples/cauchy-10-4.txt > plain-code.txt

This makes p0 the plain XOR of the data shards that have a nonzero entry in its row, as in RAID 5.
Rebuilding one data shard of that code then takes 72 XORs instead of 103 to 108, and encoding takes
412 instead of 394. The output is saved and used with `--lost` like any other.

That row's factor is 1, and each column's is the inverse of its entry there, or 1 for a zero. The
other rows' factors are searched for. `--plain` is refused with `--scale rows`, `--scale off` or
`--lost`, and if it isn't one of the matrix's parity shards.

Dividing the columns can make the other rows denser, above all if they were mostly 0s and 1s. **If
the best schedule found has more XORs than the direct method on your matrix, the run is refused**
with exit code 2. More `--scratch` or `--tries`, or another shard, may get it through:

    $ printf '1 2 3\n1 1 0\n0 1 1\n1 0 1\n' | out/xorsched --bits 2 --scratch 0 --plain p0
    xorsched: --plain: the best schedule found takes 13 XORs, but the direct method on your matrix only takes 12

## Rebuilding lost shards
When shards are lost, give the saved output and list them, in any order. They count from 0.

    $ printf '1 1 1\n1 2 3\n' | out/xorsched --bits 3 > small-code.txt
    $ out/xorsched --lost d1 --size 0 small-code.txt
    Repair
      rebuilds  d1
      reads     d0 d2 p1

    Matrix over GF(2^3), polynomial 0xb
      1 1 1

    Schedule (dJ.B is packet B of data shard J, pI.B is parity, tN is scratch)
      d1.0 = d0.0 ^ d2.0 ^ p1.0
      d1.1 = d0.1 ^ d2.1 ^ p1.1
      d1.2 = d0.2 ^ d2.2 ^ p1.2

    Cost (the schedule was checked symbolically against the matrix above)
      XORs, direct as given   6
      XORs, direct as scaled  6
      XORs in the schedule    6
      scratch buffers         0 of 16 allowed

The matrix has a row for each shard that's rebuilt, and a column for each that's read. The rest is
what `--scale off` gives for it, with the shards' real names, so a speed is of the bytes that are
read. If nothing is read, the wanted packets are cleared, and nothing is timed.

For a degraded read, `--lost d0,d1 --want d1` rebuilds d1 and leaves d0 alone. If the survivors
don't determine every wanted shard, there's no schedule, and the message names those they don't:

    $ out/xorsched --lost d0,d1,p0 --want d0,d1 small-code.txt
    xorsched: can't rebuild d0 d1

A bare matrix is refused unless you give `--scale off`, by which you say that your parity is that
very matrix's. **`--scale off` is taken on trust:** with the matrix from before scaling, the repair
can be wrong. A repair never scales, so `--scale both` and `--scale rows` are refused.

**Which survivors are read.** A choice is a set of surviving parity shards that, with the surviving
data, determines every wanted shard, and has no member to spare. Those that read the fewest shards
are ranked by their direct XORs, and then by their parity numbers. The first eight are searched. The
schedule with the fewest XORs wins, and rank breaks ties. That has its limits:
- A choice that reads more shards, or isn't among the eight, might have had a shorter schedule.
- A spare parity shard isn't read, even where it would save reading data. So if only parity is
  lost, it's encoded again from the data.
- If several shards are lost and more than 12 parity shards survive, choices aren't compared. The
  lowest-numbered parity shards that will do are taken, which may read far more than is needed.

## The speeds
Every method is timed in two ways, alone on one core, over all the data. The other cores only help
to make the data and to check the parity. The first example gave these speeds on an Intel Xeon:

                        a pass per XOR   a pass per step
      direct as given        4.99 GB/s         9.85 GB/s
      direct as scaled       7.65 GB/s        14.60 GB/s
      schedule              11.16 GB/s        11.48 GB/s
      against given              2.23x             1.17x
      against scaled             1.46x             0.79x

With a pass per XOR, each XOR reads two buffers and writes one, as in most libraries, and the time
follows the count. With a pass per step, a whole line is added up in registers, so the direct method
writes each output just once. It can then beat a schedule that has fewer XORs but more steps,
mostly on small codes. Go by the column that's like your encoder.

## What's proved, and what isn't
The search for a schedule isn't proved as a whole, and nor is the algebra that works out a repair.
Instead, **their answers are checked on every run,** and it's proved that the checks pass only right
answers, for any matrix and options. Reading your input and printing the answer are only tested.

### What's proved
The rules' numbers are those in NOTES.md. Their exact statements are in src/rules.stet,
src/repair_rules.stet, src/losses.stet and src/encoding.stet, which call none of the code that they
judge.

**Every schedule is right, and keeps within its limits.** For a repair, the "data" here is the
shards that it reads, and the "parity" is those that it rebuilds.
- It gives the printed matrix's parity, for any data, and whatever the parity and scratch buffers
  held before (rule 1). The check of this rule never refuses a right schedule.
- It has no more XORs than the direct method, on your matrix or on the printed one (rule 2). For a
  repair, both are the repair's own matrix.
- It uses no more scratch buffers than you allowed (rule 3).
- It never writes to the data, and no step overwrites one of its own sources before reading it
  (rule 4). Overwriting anything else that the parity depends on would break rule 1.

**Scaling leaves your code as safe as it was.** Whether yours is a good code isn't checked.
- The printed matrix is yours times the printed factors, none of which is zero. So it can recover
  all the data after exactly the same losses as yours (rule 5).
- `--scale rows` leaves the columns' factors at 1, and `--scale off` leaves the matrix as it is.
- With `--plain`, that shard is the XOR of the data shards that have a nonzero entry in its row of
  your matrix, for any data (rule 8). The row becomes 1s, apart from its zeros, and its factor and
  the columns' are as [A plain parity shard](#a-plain-parity-shard) describes.

**A repair gives back what was lost,** so long as the survivors are intact, and their parity was
made with the matrix that you give.
- Each wanted shard ends up with what it held, for any data, and whatever its buffers held before
  (rule 1).
- Each shard in `reads` is a survivor. The steps write only to the wanted shards and to scratch, and
  read only those and the shards in `reads` (rule 4).
- A shard is called beyond repair only if you wanted it, and the survivors really don't determine it
  (rule 7).
- A repair is only printed from a saved output or with `--scale off`. In both cases, encoding leaves
  the matrix as it is, so adding `--lost` to your command can't repair another code (rule 9).

**A saved output keeps your parity the same** (rule 10). Its steps are checked whenever it's read.
- It's accepted only if the steps that were read give the parity of the matrix that was read, and
  write to no data.
- Encoding from it prints that same matrix, and steps that give the same parity as the saved ones.

### Where the proofs stop
- **A wrong bare matrix isn't noticed, and nor is another code's saved output.** The command can't
  know which matrix your parity was made with.
- The proofs start after the options, the shards' names and the matrix or saved output are read.
  They end before the answer is turned into text.
- They don't promise an answer. A `--plain` run can be refused, and a panic in the search ends the
  command with no schedule.
- The speeds are only partly covered (rule 6). The parity is checked on every timed run. It's proved
  that this check passes only right parity, and that no time counts until a check of its own has
  passed. The benchmark is proved to be given the printed schedule, but that it times that schedule
  is only tested.

### If a check fails
If one of the program's own answers fails its check, the program has a bug.
- A schedule that fails is replaced by the direct method on your own matrix, which isn't shortened
  but is proved to keep rules 1 to 5. The exit code is then 1, though the code that passes the
  failure on is only partly proved.
- With `--plain`, there's no replacement, so the run ends with 1 and prints no schedule.
- If a repair's algebra or a timed run's parity fails, the command panics.

### What's only tested
- **The input is read as you wrote it,** and `--plain` picks the row that you named. Generated
  matrices and saved outputs are written in many layouts, and have to be read back. Leading zeros
  and blank cells have to be refused. test/saved.py edits saved outputs, and works out for itself
  which should open.
- **The printed text is right,** including each buffer's name and the figures under Cost. Two
  separate models read it and follow its steps: src/reader.tests on generated matrices, and
  test/encode.py on ones of up to 56 by 200 shards. Both take fields of 1 to 32 bits, with any
  irreducible polynomial.
- **The search's answer passes the checks, and is shorter than the direct method.** Schedules are
  short, but not always the shortest. The tests keep slow models of the search's stages, which have
  to give the very same schedules. Only two stages have proofs of their own: scaling, and reusing
  finished outputs.
- **The schedule is the same on one to four cores.**
- **`--plain` succeeds or is refused when it should be.** test/plain.py compares it with dividing
  the columns by hand, follows the printed steps, and repairs from the saved output.
- **A repair is found whenever there is one,** it reads the survivors that it should, and "can't
  rebuild" leaves no undetermined shard out. src/slow_choices.tests finds the choices by trying
  every factor. test/repair.py does its own algebra, and follows the printed repairs.
- **The fields are right.** The default polynomials are Jerasure's, reducible ones are refused, and
  inverses are found. No proof relies on those, since each factor's inverse is checked on every run.
- **The rest of the benchmark is fair.** Its data is random, is left alone and is as large as is
  shown. The parity is checked after each run, against the right matrix, and is then wiped. Each
  method runs its own steps, and its speed is shown in its own row and column.

## How long it takes
These figures were measured on four cores, with `test/load.py`:

| Matrix | Options | Search | In all | Memory |
|-|-|-|-|-|
| 10 + 4 | `--tries 5000 --size 1G` | 0.5 s | 2.5 s | 1.4 GB |
| 20 + 8 | `--tries 1000 --size 1G` | 0.6 s | 3.7 s | 1.4 GB |
| Rebuilding 8 of those | `--scale off --scratch 4 --tries 1000 --size 1G` | 0.6 s | 2.9 s | 1.4 GB |
| 64 + 64 | `--size 64M` | 0.3 s | 2.2 s | 145 MB |
| 200 + 20 | `--bits 16 --size 64M` | 1.8 s | 3.0 s | 105 MB |

The rest of the time is the runs and their checks, and most of the memory is their data and parity.
The search grows with the square of a row's length. 128 data and 128 parity shards over GF(2^8)
take about 2.5 seconds, and 1,000 and 4 over GF(2^16) about 3.5.

Rebuilding 20 shards of a 200 + 20 code over GF(2^16) takes about 1.5 seconds and 80 MB. A repair
that compares choices has up to eight searches: with 6 data and 8 parity shards of that code lost,
it takes about 6 seconds. `test/repair.py` times both.
