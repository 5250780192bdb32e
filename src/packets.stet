// Vector code on packets, which are the buffers of a run. Memory is a flat list of words, since
// the system then hands it over untouched and every core can fill its own part.
import random { Rng }

// A packet fits in 12 of AVX2's 16 registers, so a step loads each source once and stores once.
// It's an array of 64-byte rows because a flat array of this size would be kept on the stack.
const rows = 6
pub const packet_words = 8 * rows

pub type Packet = [[u64; 8]; rows]

// One word of a packet in memory, and of one in registers.
pub spec fn word(words: [u64], index: Int, at: Int) -> u64 {
  words.get(index * packet_words + at) else 0
}

pub spec fn lane(packet: Packet, at: Int) -> u64 {
  if 0 <= at < packet_words { packet[at / 8][at % 8] } else { 0 }
}

pub inline fn zeros() -> Packet {
  claim every at in 0..packet_words { lane(result, at) == 0 }

  [[u64(0); 8]; rows]
}

pub inline fn add(edit sum: Packet, words: [u64], index: Int) {
  claim 0 <= index and (index + 1) * packet_words <= words.size
  claim every at in 0..packet_words { lane(sum, at) == lane(old sum, at) ^ word(words, index, at) }

  packet = words[index * packet_words..index * packet_words + packet_words]
  for row in 0..rows {
    for k in 0..8 { sum[row][k] ^= packet[8 * row + k] }
  }
}

pub inline fn store(edit words: [u64], index: Int, value: Packet) {
  claim every at in 0..packet_words { word(words, index, at) == lane(value, at) }
  claim every n in 0..words.size { n / packet_words == index or words[n] == (old words)[n] }

  edit packet = words[index * packet_words..index * packet_words + packet_words]
  for row in 0..rows {
    for k in 0..8 { packet[8 * row + k] = value[row][k] }
  }
}

// Sets a bit in `found` for each one in the packet.
pub inline fn gather_ones(edit found: [u64; 8], packet: Packet) {
  claim if every k in 0..8 { found[k] == 0 } {
    (every k in 0..8 { (old found)[k] == 0 })
      and every at in 0..packet_words { lane(packet, at) == 0 }
  }

  for row in 0..rows {
    for k in 0..8 { found[k] |= packet[row][k] }
  }
}

pub fn random_packet(edit rng: Rng) -> Packet {
  var packet = zeros()
  for edit row in packet {
    for edit item in row { item = rng.next() }
  }

  packet
}

// This is xoshiro256+, with a generator in each lane.
pub simd fn fill_at_random(edit words: [u64], seeds: Packet) {
  require words.size % 8 == 0

  var a = copy seeds[0], b = copy seeds[1], c = copy seeds[2], d = copy seeds[3]
  for at in 0..words.size - 7 by 8 {
    for k in 0..8 { words[at + k] = a[k] +% d[k] }
    for k in 0..8 {
      (e, f) = (c[k] ^ a[k], d[k] ^ b[k])
      (a[k], b[k], c[k], d[k]) = (a[k] ^ f, b[k] ^ e, e ^ (b[k] <<% 17), f.rotate_left(45))
    }
  }
}

// The processor can't predict a schedule's order, so the next stripe is fetched while this one is
// worked on. That's spread evenly over the work, since a burst would only wait for memory.
pub type Ahead { next_word: Int, half: Size, packets: Size, work: Size, credit: Int = 0 }

// Fetches these packets in the course of `work` calls of `advance`.
pub inline fn Ahead.new(first: Size, packets: Size, work: Size) -> Ahead {
  Ahead { next_word: first * packet_words, half: packets * packet_words / 2, packets, work }
}

// Memory is quicker at two streams than at one, so this takes from both halves of the stripe.
pub inline fn Ahead.advance(edit self, words: [u64]) {
  @credit -= @packets
  if @credit >= 0 { return }

  for line in 0..rows / 2 {
    words.prefetch(@next_word + 8 * line)
    words.prefetch(@next_word + @half + 8 * line)
  }

  @credit += @work
  @next_word += packet_words / 2
}
