// Reads the file or standard input.
import io
import ../matrix { Matrix }
import ../saved
import ./failure { Failure }
import ./options { Options }

// A bare matrix is in the field that the options give, and a saved output has its own.
pub type Input = bare(Matrix) | saved(saved.Output)

pub fn Input.matrix(self) -> read Matrix {
  match self {
    :bare(matrix) => matrix
    :saved(output) => output.matrix
  }
}

pub fn read_input(options: Options) -> Input {
  text = read_text(options)
  parsed = saved.parse(text) catch e { fail Failure.bad_input("{e}") }
  if take parsed is some(output) { return :saved(output) }

  field = options.chosen_field()
  :bare(matrix.parse(text, field) catch e { fail Failure.bad_input("{e}") })
}

fn read_text(options: Options) -> Text {
  bytes = io.reader_or_stdin(options.file?.path()).read_all() catch e {
    fail Failure.bad_input("{e}")
  }

  bytes.utf8_lossy()
}
