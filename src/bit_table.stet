// A matrix over GF(2) with its bits packed, for the search. Each row is a run of 512-bit blocks.
import ./field { Field }
import ./lists { Lists }

pub const block_bits = 512

pub type Block = [u64; 8]

pub const no_bits: Block = [u64(0); 8]

inline fn count_ones(block: Block) -> Int {
  var total = u64(0)
  for k in 0..8 { total += u64(block[k].count_ones()) }
  Int(total)
}

// The search keeps the numbers of rows and columns as u32s.
pub type Index = Int where 0 <= it < 1 << 32

// Enough for that many columns, with room to grow.
type Stride = Int where 0 <= it <= 1 << 24

// There's a row of zeros after the last one, to pad a list of rows with.
pub type BitTable {
  pub readonly rows: Index,
  pub readonly columns: Index,
  stride: Stride,  // How many blocks each row has room for.
  blocks: List<Block>,
}

pub fn BitTable.new(rows: Size, columns: Size) -> BitTable {
  stride = columns.ceil_div(block_bits)
  blocks = List.filled((rows + 1) * stride, no_bits)
  BitTable { rows, columns, stride, blocks }
}

// The same bits as `Matrix.to_bits`, from a matrix's entries, row by row.
pub simd fn expand(field: Field, entries: [u32], columns: Size) -> BitTable {
  width = field.width
  var table = BitTable.new(entries.size / columns * width, columns * width)
  for i in 0..entries.size / columns {
    for j, element in entries.chunk(i, columns) {
      var square = [u32(0); 32], product = element
      for c in 0..width {
        bit = u32(1) << c
        for r in 0..32 {
          square[r] |= if product & (u32(1) << r) != 0 { bit } else { 0 }
        }

        product = field.times_x(product)
      }

      (word, shift) = (j * width / 64, j * width % 64)
      for r in 0..width {
        table.toggle_word(i * width + r, word, u64(square[r]) <<% shift)
        if shift + width > 64 {
          table.toggle_word(i * width + r, word + 1, u64(square[r]) >> (64 - shift))
        }
      }
    }
  }

  table
}

inline fn BitTable.toggle_word(edit self, row: Index, word: Size, bits: u64) {
  @blocks[row * @stride + word / 8][word % 8] ^= bits
}

pub inline fn BitTable.toggle(edit self, row: Index, column: Index) {
  @toggle_word(row, column / 64, u64(1) << (column % 64))
}

pub inline fn BitTable.row(self, row: Index) -> [Block] { @blocks.chunk(row, @stride) }

// The bits of a row's columns from 512 * block + 64 * k on.
pub spec fn BitTable.word(self, row: Int, block: Int, k: Int) -> u64 {
  if not (0 <= block < @stride and 0 <= k < 8) { return 0 }
  found = @blocks.get(row * @stride + block) else return 0
  found[k]
}

pub spec fn BitTable.has_shape_of(self, other: BitTable) -> Bool {
  @rows == other.rows and @columns == other.columns and @stride == other.stride
}

// Adds a row of another table to one of this one.
pub fn BitTable.toggle_row(edit self, row: Size, other: BitTable, other_row: Index) {
  proved require @has_shape_of(other)
  claim @has_shape_of(other)
  claim every each: Size, block: Size {
    every k in 0..8 {
      before = (old self).word(each, block, k)
      @word(each, block, k)
        == if each == row { before ^ other.word(other_row, block, k) } else { before }
    }
  }

  add_blocks(edit @blocks.chunk(row, @stride), other.row(other_row))
}

inline fn add_blocks(edit blocks: [Block], other: [Block]) {
  require other.size == blocks.size
  claim every n in 0..blocks.size {
    every k in 0..8 { blocks[n][k] == (old blocks)[n][k] ^ other[n][k] }
  }

  for n, edit block in blocks {
    for k in 0..8 { block[k] ^= other[n][k] }
  }
}

// Adds a column of zeros.
pub inline fn BitTable.add_column(edit self) {
  if @columns == @stride * block_bits { @widen() }
  @columns += 1
}

// The stride is odd, so that the rows don't all fall in the same sets of the cache.
fn BitTable.widen(edit self) {
  stride = (@stride + @stride / 4 + 1) | 1
  var blocks = List.filled((@rows + 1) * stride, no_bits)
  for row in 0..@rows { blocks.chunk(row, stride)[..@stride].copy_from(@row(row)) }
  (@stride, @blocks) = (stride, blocks)
}

// In how many columns two rows differ.
pub inline fn BitTable.distance(self, a: Size, b: Size) -> Int {
  var total = 0
  other = @row(b)
  for n, block in @row(a) {
    var different = no_bits
    for k in 0..8 { different[k] = block[k] ^ other[n][k] }
    total += count_ones(different)
  }

  total
}

pub inline fn BitTable.ones(self, row: Size) -> Int { @distance(row, @rows) }

// For each row, the columns in which it has a one.
pub fn BitTable.lists(self) -> Lists {
  var lists = Lists.new()
  for row in 0..@rows {
    for word in 0..@columns.ceil_div(64) {
      var bits = @row(row)[word / 8][word % 8]
      while bits != 0 {
        lists.add(u32(word * 64 + bits.trailing_zeros()))
        bits &= bits - 1
      }
    }

    lists.finish()
  }

  lists
}
