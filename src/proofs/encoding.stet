// The proof that adding up the direct method's sources gives the parity.
part of encoding

pub proof fn sources_give_parity(
  field: Field,
  row: [u32],
  packet: Int,
  memory: [Bool],
  shards: [u32],
) {
  require holds(memory, field, shards), row.size <= shards.size
  require every entry in row { is_element(field, entry) }
  claim xor_of(sources(field, row, packet), memory) == has_bit32(parity(field, row, shards), packet)

  if row.last() is some(entry) {
    (j, width) = (row.size - 1, field.width)
    sources_give_parity(field, row[..j], packet, memory, shards)
    entry_sources_give_product(field, entry, packet, j * width, width, memory, shards[j])
    prove low_bits(shards[j], width) == shards[j] by bits
    xor_of_joined(
      sources(field, row[..j], packet),
      entry_sources(field, entry, packet, j * width, width),
      memory,
    )
  }
}

spec fn low_bits(number: u32, count: Int) -> u32 {
  if 0 <= count < 32 { number & ((u32(1) << count) - 1) } else { number }
}

proof fn entry_sources_give_product(
  field: Field,
  entry: u32,
  packet: Int,
  first: Int,
  count: Int,
  memory: [Bool],
  shard: u32,
) {
  require holds_at(memory, first, field, shard), 0 <= count <= field.width
  decreases count
  claim xor_of(entry_sources(field, entry, packet, first, count), memory)
    == has_bit32(product(field, low_bits(shard, count), entry), packet)

  zero_absorbs(field, entry)
  if count > 0 {
    (lower, top) = (low_bits(shard, count - 1), u32(1) << (count - 1))
    entry_sources_give_product(field, entry, packet, first, count - 1, memory, shard)
    prove low_bits(shard, count)
      == if has_bit32(shard, count - 1) { lower ^ top } else { lower } by bits
    distributes(field, lower, top, entry)
  }
}

pub proof fn xor_of_joined(a: [Int], b: [Int], memory: [Bool]) {
  claim xor_of(a + b, memory) == (xor_of(a, memory) != xor_of(b, memory))

  if b.size > 0 { xor_of_joined(a, b[..b.size - 1], memory) }
}
