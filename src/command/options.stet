// The options, and what each means by itself. jobs says which of them go together.
import cli
import settings
import ../benchmark { DataSize }
import ../field { Field, Width }
import ../matrix
import ../scaling { Freedom }
import ../search { Tries }
import ./failure { Failure }

// Turns an erasure code's matrix into a short sequence of buffer XORs. With --lost, they rebuild
// lost shards.
// Encoding scales the matrix, so save its output, and give that as FILE to repair or to encode
// again with the same parity. It's refused as damaged unless its steps compute its matrix.
// To repair from a bare matrix, give --scale off, to say that your parity is that very matrix's.
// That's taken on trust.
// Entries are decimal unless they start with 0x, so 10 20 is decimal. A decimal with a leading zero
// is refused, and so is a blank cell before an entry, whether commas or tabs separate the cells.
pub data Options {
  file: cli.FileOrDash?,  // a row per parity shard, or a saved output (default: standard input)
  bits: Width?,           // the field is GF(2^W) (default: 8)
  polynomial: Text?,      // the field's polynomial, such as 0x11b (default: Jerasure's)
  scratch: Size = 16,     // use at most N scratch buffers
  scale: Freedom?,        // scale rows and columns (a bare matrix's default), rows, or nothing
  plain: OneName,         // make just one parity shard, such as p0, a plain XOR of the data
  tries: Tries?,          // search N times (default: 3 to 255, by the matrix's size)
  seed: u64 = 0,          // for the search's choices and the random data
  size: Text = "1M",      // how much random data to run on, or 0 not to run
  lost: List<Text>,       // rebuild these shards, such as d2,d5,p1, with no scaling
  want: List<Text>,       // rebuild only these of the lost shards
}

pub Options is cli.Cli {
  file as "FILE",
  bits as "-w --bits W",
  polynomial as "-p --polynomial P",
  scratch as "-s --scratch N",
  scale as "--scale",
  plain as "--plain SHARD",
  tries as "-t --tries N",
  size as "--size BYTES",
  lost as "--lost SHARDS",
  want as "--want SHARDS"
}

// An optional would keep the last use of an option, and silently drop the others.
type OneName = List<Text> where it.all(name => name == it[0]), "it can only name one shard"

pub fn Options.chosen_polynomial(self) -> u64? {
  polynomial = matrix.parse_number(try @polynomial)
    else fail Failure.bad_input("--polynomial: expected a number such as 285 or 0x11d")
  u64(polynomial)
}

pub fn Options.chosen_field(self) -> Field {
  width = @bits else 8
  polynomial = @chosen_polynomial() else return Field.standard(width)
  Field.with_polynomial(width, polynomial) catch e {
    fail Failure.bad_input("--polynomial: {e.message}")
  }
}

// Returns none if the schedule isn't to be run.
pub fn Options.chosen_size(self) -> DataSize? {
  bytes = settings.SizeBase.binary.parse_size(@size)
    else fail Failure.bad_input("--size: expected a size such as 4096, 512K or 64M")
  if bytes == 0 { return none }
  DataSize.of(bytes) else fail Failure.bad_input("--size: it can't be more than 1T")
}
