# xorsched

Turns an erasure code's matrix into a short sequence of buffer XORs, within a limit on scratch
buffers. It expands the matrix into bits, tries equivalent scalings, reuses finished outputs,
extracts common pairs and orders the steps so that few temporaries are alive. Then it prints the
schedule, runs it on random data and compares its speed with the direct method's.

    stet release -o out/xorsched
    out/xorsched examples/cauchy-10-4.txt
    out/xorsched --scale off --scratch 2 examples/raid6-8.txt

The first example goes from 1,256 XORs to 394, with 3 scratch buffers, in a fraction of a second.

## The matrix
Give a line for each parity shard, with an entry for each data shard, in a file or on standard
input. Entries are decimal or `0x` hexadecimal, between spaces or commas, and `#` starts a comment.

| Option | Meaning | Default |
|-|-|-|
| `-w`, `--bits W` | The field is GF(2^W), for W from 1 to 32 | 8 |
| `-p`, `--polynomial P` | The field's polynomial, with its top bit | Jerasure's: 0x11d for 8 bits |
| `-s`, `--scratch N` | The most scratch buffers to use | 16 |
| `--scale both\|rows\|off` | What may be multiplied by nonzero factors | both |
| `-t`, `--tries N` | How often to search | 3 to 255, by the matrix's size |
| `--seed N` | For the search's choices and the random data | 0 |
| `--size BYTES` | How much data to run on, such as 64M, or 0 for no run | 1M |

**Scaling changes the parity.** The scaled code repairs the same losses, but you have to decode with
the printed matrix. For a code that's already in use, or a decoding matrix, pass `--scale off`.

The exit code is 2 for a bad option or matrix, and 3 if the output couldn't be written.

## The schedule
    $ printf '1 1 1\n1 2 3\n' | out/xorsched --bits 3 --size 0
    Matrix over GF(2^3), polynomial 0xb
      4 2 5
      1 1 1

    Scaling (each entry is the given one times its row's factor and its column's)
      rows     3 2
      columns  5 7 3

    Schedule (dJ.B is packet B of data shard J, pI.B is parity, tN is scratch)
      t0 = d0.1 ^ d2.1
      p0.0 = d1.2 ^ d2.0 ^ t0
      p1.1 = d1.1 ^ t0
      t0 = d0.0 ^ d2.0
      p0.2 = d0.2 ^ d1.1 ^ t0
      p1.0 = d1.0 ^ t0
      p1.2 = d0.2 ^ d1.2 ^ d2.2
      p0.1 = d0.1 ^ d1.0 ^ p1.2

    Cost (the schedule was checked symbolically against the matrix above)
      XORs, direct as given   17
      XORs, direct as scaled  16
      XORs in the schedule    12
      scratch buffers         1 of 16 allowed

Each shard is cut into W packets, and packet B holds bit B of its field elements, as in Jerasure's
bit-matrix codes. `^=` adds to what a buffer holds, and `= 0` clears it. A copy counts as no XOR.
The direct method works out each parity packet by itself, from the data packets.

## The speeds
Every method is timed in two ways, alone on one core, over all the data. The other cores only help
to make the data and to check the parity. For the first example, on an Intel Xeon:

                        a pass per XOR   a pass per step
      direct as given        4.99 GB/s         9.85 GB/s
      direct as scaled       7.65 GB/s        14.60 GB/s
      schedule              11.16 GB/s        11.48 GB/s
      against given              2.23x             1.17x
      against scaled             1.46x             0.79x

With a pass per XOR, each XOR reads two buffers and writes one, as in most libraries, and the time
follows the count. With a pass per step, a whole line is added up in registers, so the direct method
writes each output just once. It can then beat a schedule that has fewer XORs but more steps,
mostly on small codes. Go by the column that's like your encoder.

## What's proved, and what isn't
**Proved:** the symbolic check can be trusted. If a schedule passes it, then for any data, and
whatever its parity and scratch buffers held before, it computes exactly the bit matrix. It never
writes to the data, uses only the buffers that it declares, and has no step that overwrites one of
its own sources before reading it. It's also proved that the optimizer returns no schedule without
the first three checks below.

**Checked on every run,** with a panic if one fails, since the search itself isn't proved:
- The schedule passes the symbolic check, against the bits of the scaled matrix.
- It has no more XORs than the direct method, on the given matrix and on the scaled one.
- It has no more scratch buffers than allowed.
- Each temporary is still in its buffer when another temporary reads it. Overwriting anything else
  that the parity depends on would fail the symbolic check.
- Each timed method gives the right parity for all the random data.

**Only tested:** that those checks pass, the field's arithmetic, the expansion into bits, the
counting of XORs, that the printed matrix is the given one times the printed factors, and the
printed text. A separate model reads that text for generated matrices, and follows it an XOR at a
time. Schedules are short, but not always the shortest.

The search is tuned, and the tests keep plain versions of its scaling, reuse, pairs and ordering. On
generated matrices and real codes, those have to give the very same schedules.

## How long it takes
On four cores, with `test/load.py`:

| Matrix | Options | Search | In all | Memory |
|-|-|-|-|-|
| 10 + 4 | `--tries 5000 --size 1G` | 0.5 s | 2.5 s | 1.4 GB |
| 20 + 8 | `--tries 1000 --size 1G` | 0.6 s | 3.7 s | 1.4 GB |
| Rebuilding 8 of those | `--scale off --scratch 4 --tries 1000 --size 1G` | 0.6 s | 2.9 s | 1.4 GB |
| 64 + 64 | `--size 64M` | 0.3 s | 2.2 s | 145 MB |
| 200 + 20 | `--bits 16 --size 64M` | 1.8 s | 3.0 s | 105 MB |

The rest of the time is the runs and their checks, and most of the memory is their data and parity.
The search grows with the square of a row's length. 128 data and 128 parity shards over GF(2^8)
take about 2.5 seconds, and 1,000 and 4 over GF(2^16) about 3.5.
