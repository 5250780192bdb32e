#!/bin/sh
# Runs the built program, $PROGRAM, on the examples, and on large matrices and data. It checks each
# schedule itself, symbolically and on random bytes, so this looks at its exit code and its costs.
set -eu

examples=$(dirname "$0")/../examples

# Prints a random matrix with these rows and columns, whose entries are below a limit.
random_matrix() {
  awk -v rows="$1" -v columns="$2" -v limit="$3" 'BEGIN {
    for (i = 0; i < rows * columns; i++)
      printf "%.0f%s", int(rand() * limit), (i + 1) % columns ? " " : "\n"
  }'
}

# Runs the program, and expects at most this percentage of the direct XORs, and this much scratch.
expect_within() {
  percent=$1 scratch=$2
  shift 2
  "$PROGRAM" --scratch "$scratch" "$@" > out
  grep -q 'GB/s' out
  awk -v percent="$percent" -v scratch="$scratch" '
    /XORs, direct as given/ { direct = $NF }
    $2 == "=" || $2 == "^=" {
      xors += gsub(/\^/, "^")
      if ($1 ~ /^t/ && !seen[$1]++) used++
    }
    END { exit !(xors > 0 && xors * 100 <= direct * percent && used <= scratch) }
  ' out || { echo "$*: over $percent% or $scratch scratch buffers"; tail -n 13 out; exit 1; }
}

expect_within 32 4 --size 256M "$examples/cauchy-10-4.txt"
expect_within 70 2 --scale off "$examples/raid6-8.txt"

random_matrix 56 200 256 > many-shards
expect_within 40 16 --tries 1 many-shards
expect_within 95 0 --tries 1 --scale off many-shards

random_matrix 8 16 4294967296 > wide-elements
expect_within 35 64 --bits 32 wide-elements

# The tries run on several cores, and their number mustn't affect the result.
STET_CORES=1 "$PROGRAM" --size 0 "$examples/cauchy-10-4.txt" > first
for cores in 2 3 4; do
  STET_CORES=$cores "$PROGRAM" --size 0 "$examples/cauchy-10-4.txt" | cmp - first
done
