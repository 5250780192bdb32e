# Notes

## Open questions
- **Should scaling have to beat all that `--scale off` would find?** The given matrix gets just one
  try, so the default can change the parity and still take more XORs. The 3 by 32 matrix whose
  entries are 2^(i * j) in GF(2^8) takes 815 scaled, and 809 with `--scale off`. Giving the given
  matrix every try would take up to twice as long, and would change the matrix that a seed gives in
  such cases, which somebody's stored parity may depend on.
- **What is "the direct method" once the matrix has been scaled?** It could be the direct method on
  the given matrix or on the printed one. A schedule has to be within both.
- **Which scalings are "equivalent"?** Multiplying rows and columns by nonzero elements, which keeps
  the set of losses that a code can repair. It changes the parity that's stored, so it can be
  turned off for a code that's already in use, or for a decoding matrix.
- **Few scratch buffers, or few steps?** The spec asks for few buffers, so a schedule leaves spare
  ones unused. Using all 16 would take fewer steps, and with a pass per step, the first example in
  README.md would run about a quarter faster.
- **Does `--size` mean that much data in memory?** It's taken to, so a large size shows the speed
  from memory, with one method running at a time. Those runs are most of the time and memory of a
  command with `--size 1G`. Making the data a piece at a time, on every core, would need far less of
  both, but would show the speed from a cache, with the cores competing.
- **Should a panic inside the search still give a schedule?** An answer that fails the checks does,
  but a panic doesn't. Running the tries in `tasks.isolated` would catch one, and made the search 6%
  to 25% slower, so it's left out.

## Rules that must always hold
1. The schedule gives me exactly the parity of the printed matrix, whatever my data is, and whatever
   was in the parity and scratch buffers beforehand.
2. It never costs me more XORs than the direct method would.
3. It never needs more scratch buffers than I allowed.
4. No buffer is overwritten while a later step still needs it, and my data is never written to.
5. The printed matrix repairs the same losses as mine: it's mine, with its rows and columns
   multiplied by the nonzero factors that are printed beside it.
6. The speeds that I'm shown are of runs that did the same job and got the same parity.

## Other rules
- A line of the matrix ends in LF, CR LF or CR.
- Each comma has to follow an entry, so a blank cell is refused, though a row may end in a comma.
  Any run of spaces and tabs is one gap, so a blank cell between tabs can't be noticed.
- The best schedule has the fewest XORs, then the fewest scratch buffers, then the fewest steps.
  The given matrix gets one extra try, and is kept unless a scaling does better than that.
- The same matrix and options give the same schedule, on any number of cores.
- Parity buffers hold partial sums along the way, and don't count as scratch.
- Any irreducible polynomial is accepted, primitive or not. Whether the matrix makes a good code
  isn't checked.
- The random data is rounded up to whole stripes of 384-byte packets. `--size` counts the data
  alone, and the parity takes memory on top of that. A speed is data bytes per second, in the
  fastest of up to 25 runs. The methods take turns, and a further round is only begun if it should
  end within a second of the start, so large data gets one run each.
- If the printed matrix is the given one, the direct method is timed once, and shown in both rows.
- `--size` can be up to 1T, and `--tries` up to a billion.
