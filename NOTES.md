# Notes

## Open questions
None.

## Rules that must always hold
1. A schedule gives exactly the parity of the printed matrix, and a repair gives back exactly what
   each wanted shard held under my code. That's so whatever my data is, and whatever the buffers
   that it writes held beforehand.
2. It never costs me more XORs than the direct method would, on my matrix or on the printed one.
3. It never needs more scratch buffers than I allowed.
4. No buffer is overwritten while a later step still needs it, and neither my data nor a surviving
   shard is ever written to. A repair never touches a lost shard that I didn't want, or a survivor
   that `reads` doesn't list.
5. The printed matrix repairs the same losses as mine: it's mine, with its rows and columns
   multiplied by the nonzero factors that are printed beside it.
6. The speeds that I'm shown are of runs that did the same job and got the same parity.
7. I'm told that a shard can't be rebuilt only if the survivors really don't determine it.
8. Whenever a run with `--plain` succeeds, that shard is the plain XOR of the data shards that have
   a nonzero entry in its row of my matrix, whatever my data is.
9. Adding `--lost` to the command that I encoded with never repairs a different code.
10. A saved output is accepted only if its steps compute exactly its matrix, and encoding from it
    gives exactly the parity that those steps gave.

Rules 1 to 4 and 6 hold for a repair too, with the shards that it reads as the data, and those that
it rebuilds as the parity. Its matrix is never scaled.

## Other rules
### The input and the options
- A line ends in LF, CR LF or CR, in a bare matrix and in a saved output.
- A row may end in a comma. A comma in a comment doesn't make its row one with commas.
- `00` is refused for its leading zero, like `01`. A polynomial may have one, and is then decimal.
- Any irreducible polynomial is accepted, primitive or not.
- `--size` can be up to 1T, and `--tries` up to a billion.
- A shard is written just as it's printed, so `D1`, `d01`, a space and a spare comma are refused.
- A second `--plain` has to name the same shard, so that none is taken for plain when it isn't.
- A second `--lost` or `--want` adds to the first, so that no lost shard is taken for a survivor.
- `--want` without `--lost` is refused.
- A repair from a bare matrix with no `--scale off` is refused after any other mistake in the
  options, the matrix or the shards' names, but before a shard is called beyond repair.

### A saved output
- It may have comments, blank lines and any indentation, even tabs.
- It's refused if it has no Scaling section, as it may then be the rest of a repair's output, or if
  it has a second matrix, as either might be the code.
- It's called damaged if its field or its matrix can't be read, or it ends before its steps.
- Every line from its Schedule heading to its Cost heading has to be a step. With no Cost heading,
  the steps end with the last paragraph that has an `=` in it, before any Speed heading.
- A buffer is written just as it's printed, but scratch buffers may have any numbers.
- Steps are wrong if they rely on what parity or scratch held before, or if one would overwrite its
  own source when taken an XOR at a time, as `t0 = d0.0 ^ t0` does.

### The search
- The best schedule has the fewest XORs, then the fewest scratch buffers, then the fewest steps. So
  it leaves spare scratch buffers unused, even where using them would take fewer steps.
- Parity buffers hold partial sums along the way, and don't count as scratch.
- The given matrix gets one extra try, and is kept unless a scaling does better than that. So
  scaling can take more XORs than `--scale off`. With `--plain`, the extra try is of the matrix with
  its columns divided, and every row's factor at 1.
- The same matrix and options give the same schedule, on any number of cores.

### A repair
- Where choices aren't compared, the surviving parity shards are taken from p0 up, leaving out each
  that tells nothing new about the lost data, and then each that no wanted shard needs.
- Each choice that's searched gets the default tries of its own matrix. If the checks refuse the
  search's answer for any of them, the output is that choice's direct method, with exit code 1.

### The speeds
- The random data is rounded up to whole stripes of 384-byte packets. `--size` counts the data
  alone, and the parity takes memory on top of that.
- A speed is data bytes per second, in the fastest of up to 25 runs. The methods take turns, and a
  further round is only begun if it should end within a second of the start, so large data gets one
  run each.
- If the printed matrix is the given one, the direct method is timed once, and shown in both rows.
