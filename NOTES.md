# Notes

## Open questions
- **What is "the direct method" once the matrix has been scaled?** It could be the direct method on
  the given matrix or on the printed one. A schedule has to be within both.
- **Which scalings are "equivalent"?** Multiplying rows and columns by nonzero elements, which keeps
  the set of losses that a code can repair. It changes the parity that's stored, so it can be
  turned off for a code that's already in use, or for a decoding matrix.

## Rules that must always hold
1. The schedule gives me exactly the parity of the printed matrix, whatever my data is, and whatever
   was in the parity and scratch buffers beforehand.
2. It never costs me more XORs than the direct method would.
3. It never needs more scratch buffers than I allowed.
4. No buffer is overwritten while a later step still needs it, and my data is never written to.
5. The printed matrix repairs the same losses as mine: it's mine, with its rows and columns
   multiplied by the nonzero factors that are printed beside it.
6. The speeds that I'm shown are of runs that did the same job and got the same parity.
