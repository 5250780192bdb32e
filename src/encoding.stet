// What a matrix means, for the claims. This is all in terms of multiplying in the field, and calls
// none of the program's code, so it can't share that code's mistakes.
import ./check { bit_of, xor_of }
import ./field { Field, distributes, is_element, product, zero_absorbs }
import ./matrix { BitMatrix, Matrix }

part proofs/encoding

// A row's parity shard: the sum of each data shard times its entry. The claims follow one element
// of each shard, since every other is treated alike.
pub spec fn parity(field: Field, row: [u32], shards: [u32]) -> u32 {
  entry = row.last() else return 0
  shard = shards.get(row.size - 1) else 0
  parity(field, row[..row.size - 1], shards) ^ product(field, shard, entry)
}

// The memory starts with these shards, and packet B of each has bit B of its element.
pub spec fn holds(memory: [Bool], field: Field, shards: [u32]) -> Bool {
  every j in 0..shards.size { holds_at(memory, j * field.width, field, shards[j]) }
}

pub spec fn holds_at(memory: [Bool], first: Int, field: Field, element: u32) -> Bool {
  is_element(field, element)
    and every bit in 0..field.width { bit_of(memory, first + bit) == has_bit32(element, bit) }
}

// The data packets that the direct method adds up, for one packet of a row's parity.
pub spec fn sources(field: Field, row: [u32], packet: Int) -> [Int] {
  entry = row.last() else return []
  sources(field, row[..row.size - 1], packet)
    + entry_sources(field, entry, packet, (row.size - 1) * field.width, field.width)
}

// Those among a shard's first `count`. Packet C is one if x^C times the entry has that bit.
pub spec fn entry_sources(field: Field, entry: u32, packet: Int, first: Int, count: Int) -> [Int] {
  if not (0 < count <= 32) { return [] }
  is_source = has_bit32(product(field, u32(1) << (count - 1), entry), packet)
  before = entry_sources(field, entry, packet, first, count - 1)
  if is_source { before + [first + count - 1] } else { before }
}

pub spec fn is_expansion(bits: BitMatrix, matrix: Matrix) -> Bool {
  width = matrix.field.width
  bits.columns == matrix.columns * width
    and bits.rows.size == matrix.rows.size * width
    and every i in 0..matrix.rows.size {
      every packet in 0..width {
        bits.rows[i * width + packet] == sources(matrix.field, matrix.rows[i], packet)
      }
    }
}

// The XORs of the direct method. A packet's first source is copied, and each other one is an XOR.
pub spec fn direct_cost(field: Field, rows: [List<u32>]) -> Int {
  rows.sum(row => row_cost(field, row))
}

pub spec fn row_cost(field: Field, row: [u32]) -> Int {
  range_list(0, field.width).sum(packet => max(sources(field, row, packet).size - 1, 0))
}
