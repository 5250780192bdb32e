# Reviews

## 2027-01-07, at 8d39597: no bug found

What I tried, on the built program:
- 6,000 random codes, against a model written for this review. They had 1 to 32 bits, random
  polynomials, zero and repeated rows, each `--scale`, `--plain`, and 0 to a million scratch
  buffers. Each saved output was then repaired. The steps, counts, factors, chosen survivors and
  "can't rebuild" lists all agreed. One `--plain` run was refused for its cost, as in 3 below.
- A saved output that was cut at every byte, doubled, joined to a matrix, or read through a link or
  a pipe, and a repair piped into a repair. Each was refused or gave the usual repair.
- Odd text (a byte-order mark, bad UTF-8, huge numbers), odd and clashing options, `--size 1T`, a
  full disk, and `--plain` on one, two and four cores.
- Large and regular matrices, such as 4 + 1,000, 32,767 + 15, all ones and triangular, and repairs
  with up to 500 shards lost. None panicked or fell back on the direct method. The slowest was
  256 + 128 over 16 bits, at 29 seconds.

### For the owner to decide
README.md or NOTES.md allows each of these, but they could hurt a user. The worst is first. In 1 and
2, code.txt is from `printf '1 1 1\n1 2 3\n' | xorsched --bits 3`, and has the rows `4 2 5` and
`1 1 1`.

1. **A damaged saved output gives a wrong repair, with exit code 0.** Delete the line `4 2 5` from
   code.txt, and `--lost d1` prints d0 ^ d2 ^ p0, where d0 ^ d2 ^ p1 is right. Change that line to
   `4 2 6`, and `--lost d1,p1 --want d1` uses the factors 2 3 5, where 2 7 5 are right. The file's
   own steps contradict its matrix both times, but they aren't read. Should such a file be refused?
2. **So does repairing from the matrix that you encoded with.**
   `printf '1 1 1\n1 2 3\n' | xorsched --bits 3 --lost d1` also prints d0 ^ d2 ^ p0, which is wrong
   for code.txt's parity, since encoding scales by default. README.md warns of that, but neither
   the run nor `--help` does. Should a repair from a bare matrix print a warning?
3. **`--plain` refuses some ordinary codes,** which bears on the open question in NOTES.md. It
   refused 40 of 1,044 runs on Vandermonde, Cauchy and local-group codes. All 40 had (j + 1)^i in
   row i and column j, and named a row other than the one of all 1s. 39 had `--scratch 0`, as with
   `1 1 1 1 / 1 2 3 4` and `--plain p1` (71 XORs against 68). The other had the default scratch:
   48 + 3 over 32 bits with `--plain p2` (11,917 against 11,713), which `--scratch 64` gets through.
4. **Blank cells between tabs move entries, with no warning.** `printf '1\t\t2\n\t3\t4\n'` is read
   as `1 2 / 3 4`, where a spreadsheet would mean `1 0 2 / 0 3 4`. That takes the same number of
   blanks in every row. Should they be refused, as they are between commas?
5. **With more than 12 parity shards left, a repair can read far too much.** Take 60 data shards,
   with two Cauchy rows and then 12 local groups of five. `--lost d0,d5` reads 60 shards and takes
   1,389 XORs. Calling two more lost, by `--lost d0,d5,p12,p13 --want d0,d5`, reads 10 and takes 64.
   The ticket allowed any choice there. Is that still wanted for codes with local groups?

## 2027-01-07, at bdfbe1d: no bug found

This looked where the review above didn't, mostly on the release build:
- Every loss of one to four shards in three 16-shard codes with local groups, with and without
  `--want`, in 15,048 runs. Each repair gave back what the saved encoding steps had stored, chose as
  my own model did, and matched `--scale off` on its matrix line for line. Each "can't rebuild" list
  was right, and one of 5,000 names was printed whole.
- The speeds, in 1,000 runs over 1 to 32 bits, with sizes at the edges of stripes and batches. The
  byte counts were right, and the ratios fitted the rates. From 1M to 2G, a schedule that's just the
  direct method got 0.99x to 1.02x.
- Large codes with 1 to a million scratch buffers; LDPC, Hamming, simplex, polar, Hadamard and
  banded matrices; three million tries, in flat memory; and wide repairs that compare many choices.
  None panicked or fell back on the direct method. The slowest rebuilt two shards of 4,096 + 8 over
  16 bits, in 65 seconds. The next took 17.
- Repeated options, ways to write `--size`, Unicode spaces and line ends, and all 32 default
  polynomials. Slow, nonblocking and closed streams, a file replaced during a run, and a repair
  appended to its own input.

### For the owner to decide
These are allowed too, and come on top of the five above. The worst is first.

1. **Encoding again with other search options gives another code.** Encode
   examples/cauchy-10-4.txt, and the first row begins `135 33 158`. With `--scratch 2` it begins
   `1 2 140`, and `--tries 1000` or `--seed 1` changes it too. `--lost d0` on the second output
   gives wrong bytes from the first one's parity, with exit code 0. README.md says to pass
   `--scale off` for a code that's in use. But on the original file that gives yet another code, and
   on the saved output it says "line 1: entry 1 isn't a number", so the rows have to be copied out
   by hand. Should encoding take a saved output, and keep its matrix?
2. **Hexadecimal without `0x` is read as decimal, if it happens to have no letters.** RAID 6's row
   `01 02 04 08 10 20 40 80` is such a case. Below a row of eight `01`s, `--lost d4,p0 --want d4`
   gives the factors 221 167 83 …, where the hexadecimal row needs 216 173 71 …, with exit code 0. A
   repair doesn't print the code that it read. Should an entry with a leading zero be refused?
3. **A lost parity shard is encoded again, even where a few other parity shards give it.** Take 20
   data shards, with p0 and p1 the XORs of each half, and p2 the XOR of all. `--lost p2` reads 20
   shards and takes 152 XORs, where p0 ^ p1 reads 2 and takes 8. A 10 + 6 code with an implied
   parity, which is designed for such repairs, reads 10 where 5 would do. The ticket asked for no
   spare parity. Is that still wanted here?
4. **A weak code gets no warning.** Take 6 + 5, with 2^(i * j) in row i and column j, the usual way
   to extend RAID 6. It encodes with exit code 0, but the five losses `d0,d2,d5,p1,p2` are beyond
   repair, and so are `d0,d3,d5,p2,p3`. Should there be a way to check a code before it's used?
