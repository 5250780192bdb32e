// Finds the terms that share the most rows with a value, which is most of the search's work.
//
// The value's rows are visited in order, and so are the terms of each. A term *leads* if, when it's
// first met, it shares at least two rows and no fewer than any term before it. Each leader takes a
// random number (see pairs), so a seed's schedule depends on just how many there are.
import ./bit_table { BitTable, Block, block_bits, no_bits }
import ./lists { Lists }

// The leaders that share `level` rows are listed in `Finder.ties`, and `passed` counts the others.
pub data Leaders { most: Int, passed: Int }

// The terms of each row. As temporaries are added, the rows get longer as bits and shorter as
// lists, and in a tall matrix the lists end up the smaller.
type Terms = dense(BitTable) | sparse(Lists)

pub type Finder { terms: Terms, pub readonly ties: List<u32> = [], room: Room = Room {} }

// What one search leaves in these means nothing to the next, but the tallies are left at zero.
type Room {
  counts: List<Block> = [],
  open: List<u32> = [],     // The blocks that have a term which could still lead.
  unmet: List<Block> = [],  // Those terms.
  tallies: List<u32> = [],
  seen: List<u32> = [],
}

pub fn Finder.new(take table: BitTable, rows_with: Lists) -> Finder {
  var finder = Finder { terms: :dense(table) }
  finder.fit(rows_with)
  finder
}

// Chooses the smaller form of the terms, and makes room for one more block of values.
fn Finder.fit(edit self, rows_with: Lists) {
  blocks = rows_with.count() / block_bits + 1
  if @terms is :dense(table) and rows_with.total_size() < table.rows * (blocks - 1) {
    @terms = :sparse(rows_with.inverted(table.rows))
  }

  match @terms {
    :dense(_) => {
      @room.counts.grow_to(blocks * most_planes, no_bits)
      @room.open.grow_to(blocks, 0)
      @room.unmet.grow_to(blocks, no_bits)
    }
    :sparse(_) => {
      @room.tallies.grow_to(blocks * block_bits, 0)
      @room.seen.grow_to(blocks * block_bits + 1, 0)
    }
  }
}

// Puts the latest value in place of two others, in each of its rows.
pub inline fn Finder.substitute(edit self, a: u32, b: u32, rows_with: Lists) {
  temp = u32(rows_with.count() - 1)
  match edit @terms {
    :dense(table) => {
      table.add_column()
      for row in rows_with.of(temp) {
        for term in [a, b, temp] { table.toggle(row, term) }
      }
    }
    :sparse(lists) => for row in rows_with.of(temp) {
      lists.retain(row, term => term != a)
      edit terms = lists.of(row)
      at = terms.find(b) else panic("the row has both terms")
      terms[at] = temp
      terms[at..].rotate_left(1)
    }
  }

  if rows_with.count() % block_bits == 0 { @fit(rows_with) }
}

// `rows` are the value's, and no other term shares more than `level` of them.
pub inline fn Finder.find(edit self, value: u32, rows: [u32], level: Int) -> Leaders {
  @ties.clear()
  if rows.size < 2 { return Leaders { most: 1, passed: 0 } }

  query = Query { value, rows, level }
  match @terms {
    :sparse(lists) => find_in_lists(lists, query, edit @room.tallies, edit @room.seen, edit @ties)
    :dense(table) if rows.size == 2 => find_in_two_rows(table, query, edit @ties)
    :dense(table) => match level {
      ..4 => @room.find_in_table<2>(table, query, edit @ties)
      ..8 => @room.find_in_table<3>(table, query, edit @ties)
      ..16 => @room.find_in_table<4>(table, query, edit @ties)
      ..32 => @room.find_in_table<5>(table, query, edit @ties)
      ..128 => @room.find_in_table<7>(table, query, edit @ties)
      ..512 => @room.find_in_table<9>(table, query, edit @ties)
      else => @room.find_in_table<most_planes>(table, query, edit @ties)
    }
  }
}

data Query { value: u32, rows: [u32], level: Int }

fn find_in_lists(
  terms: Lists,
  query: Query,
  edit tallies: [u32],
  edit seen: [u32],
  edit ties: List<u32>,
) -> Leaders {
  // Every term is stored, and only a new one is kept, because a branch would be hard to predict.
  var count: Size = 0
  for row in query.rows {
    for term in terms.of(row) {
      seen[count] = term
      count += Int(tallies[term] == 0)
      tallies[term] += 1
    }
  }

  tallies[query.value] = 0
  var most = 1, passed = 0
  for term in seen[..count] {
    shared = replace(edit tallies[term], 0)
    if shared < max(most, 2) { continue }
    most = shared
    if most == query.level { ties.push(term) } else { passed += 1 }
  }

  Leaders { most, passed }
}

// This is the commonest case, and needs no counts: every other term that's in both rows leads.
simd fn find_in_two_rows(table: BitTable, query: Query, edit ties: List<u32>) -> Leaders {
  blocks = (table.columns + block_bits - 1) / block_bits
  (first, second) = (table.row(query.rows[0])[..blocks], table.row(query.rows[1])[..blocks])
  (own_word, others) = (Int(query.value / 64), ~(u64(1) << (query.value % 64)))
  for block in 0..blocks {
    var both = no_bits
    word = own_word - 8 * block
    for k in 0..8 {
      both[k] = first[block][k] & second[block][k] & if k == word { others } else { ~u64(0) }
    }

    list_terms(both, block, edit ties)
  }

  most = if ties.is_empty() { 1 } else { 2 }
  if query.level == 2 { return Leaders { most, passed: 0 } }
  passed = ties.size
  ties.clear()
  Leaders { most, passed }
}

// A count for each of a block's 512 terms is kept in *planes*: plane p has bit p of every count.
const most_planes = 32

// The leaders so far.
type Race<planes> {
  most: Int,             // How many rows the next leader has to share.
  bar: [Block; planes],  // The planes of that number, with each bit flipped.
  passed: [u64; 8],      // These add up to the leaders that aren't listed.
}

// After the first row or two, few blocks are left with a term that could lead.
simd fn Room.find_in_table<planes>(
  edit self,
  table: BitTable,
  query: Query,
  edit ties: List<u32>,
) -> Leaders {
  blocks = (table.columns + block_bits - 1) / block_bits
  edit counts = @counts[..blocks * planes]
  edit open = @open[..blocks]
  edit unmet = @unmet[..blocks]
  count_terms<planes>(table, query.rows, edit counts, blocks)
  forget(edit counts.chunk(query.value / block_bits, planes), query.value % block_bits)

  var open_count: Size = 0
  for block in 0..blocks {
    var shared = no_bits
    for p in 1..planes {
      for k in 0..8 { shared[k] |= counts[block * planes + p][k] }
    }

    (open[open_count], unmet[open_count]) = (u32(block), shared)
    open_count += Int(occupied(shared) != 0)
  }

  if open_count == 0 { return Leaders { most: 1, passed: 0 } }

  var race = Race<planes> { most: 2, bar: flipped_planes<planes>(2), passed: [0; 8] }
  for row in query.rows {
    terms = table.row(row)
    for at in 0..replace(edit open_count, 0) {
      block = open[at]
      left = race.meet(
        counts.chunk(block, planes),
        unmet[at],
        terms[block],
        block,
        query.level,
        edit ties,
      )
      (open[open_count], unmet[open_count]) = (block, left)
      open_count += Int(occupied(left) != 0)
    }

    if open_count == 0 { break }
  }

  var passed = u64(0)
  for k in 0..8 { passed += race.passed[k] }
  Leaders { most: race.most, passed: Int(passed) }
}

// Counts how many of these rows each term is in. Only the value's own count can be too large for
// the planes. The odd rows come first, made up to three with zeros, and then four at a time.
inline fn count_terms<planes>(table: BitTable, rows: [u32], edit counts: [Block], blocks: Size) {
  require counts.size == blocks * planes, rows.size >= 2

  odd = rows.size % 4
  (x, y, z) = (rows[0], rows[1], rows[max(odd - 1, 0)])
  first = table.row(if odd > 0 { x } else { table.rows })[..blocks]
  second = table.row(if odd > 1 { y } else { table.rows })[..blocks]
  third = table.row(if odd > 2 { z } else { table.rows })[..blocks]
  for n in 0..blocks {
    (ones, twos) = add(first[n], second[n], third[n])
    (counts[n * planes], counts[n * planes + 1]) = (ones, twos)
    for p in 2..planes { counts[n * planes + p] = no_bits }
  }

  for at in odd..rows.size - 3 by 4 {
    (a, b) = (table.row(rows[at])[..blocks], table.row(rows[at + 1])[..blocks])
    (c, d) = (table.row(rows[at + 2])[..blocks], table.row(rows[at + 3])[..blocks])
    for n in 0..blocks {
      (partial, low_twos) = add(counts[n * planes], a[n], b[n])
      (ones, high_twos) = add(partial, c[n], d[n])
      (twos, fours) = add(counts[n * planes + 1], low_twos, high_twos)
      (counts[n * planes], counts[n * planes + 1]) = (ones, twos)
      var carry = copy fours
      for p in 2..planes {
        edit plane = counts[n * planes + p]
        for k in 0..8 {
          (plane[k], carry[k]) = (plane[k] ^ carry[k], plane[k] & carry[k])
        }
      }
    }
  }
}

// Adds three bits in each place, and returns the ones and the twos.
inline fn add(a: Block, b: Block, c: Block) -> (Block, Block) {
  var ones = no_bits, twos = no_bits
  for k in 0..8 {
    (ones[k], twos[k]) = (a[k] ^ b[k] ^ c[k], (a[k] & b[k]) | (c[k] & (a[k] | b[k])))
  }

  (ones, twos)
}

// Sets one term's count to zero.
inline fn forget(edit counts: [Block], term: Size) {
  (word, others) = (term / 64, ~(u64(1) << (term % 64)))
  for edit plane in counts {
    for k in 0..8 {
      plane[k] &= if k == word { others } else { ~u64(0) }
    }
  }
}

// Meets a row's terms in one block, and returns those of `unmet` that could still lead after that.
inline fn Race.meet<planes>(
  edit self,
  counts: [Block],
  unmet: Block,
  row: Block,
  block: Size,
  level: Int,
  edit ties: List<u32>,
) -> Block {
  require counts.size == planes

  var rest = no_bits
  for k in 0..8 { rest[k] = unmet[k] & row[k] }
  loop {
    var above = reaching(counts, @bar, 0)
    for k in 0..8 { above[k] &= rest[k] }
    words = occupied(above)
    if words == 0 { break }

    // The first of these raises the bar. The leaders before it are those that equal the old one.
    word = words.trailing_zeros()
    bits = word_of(above, word)
    if bits == 0 { panic("the word is occupied") }
    bit = bits.trailing_zeros()
    (equal, lower_bits) = (reaching(counts, @bar, ~u64(0)), (u64(1) << bit) - 1)
    for k in 0..8 {
      before = if k < word { ~u64(0) } else if k == word { lower_bits } else { 0 }
      @passed[k] += u64((equal[k] & rest[k] & before).count_ones())
      rest[k] &= ~before
    }

    @most = 0
    for p in 0..planes { @most |= Int((counts[p][word] >> bit) & 1) << p }
    @bar = flipped_planes<planes>(@most)
  }

  var able = reaching(counts, @bar, ~u64(0))
  for k in 0..8 { rest[k] &= able[k] }
  if @most == level {
    list_terms(rest, block, edit ties)
  } else {
    for k in 0..8 { @passed[k] += u64(rest[k].count_ones()) }
  }

  for k in 0..8 { able[k] &= unmet[k] & ~row[k] }
  able
}

inline fn list_terms(terms: Block, block: Size, edit list: List<u32>) {
  var words = occupied(terms)
  while words != 0 {
    word = words.trailing_zeros()
    var bits = word_of(terms, word)
    while bits != 0 {
      list.push(u32(block * block_bits + word * 64 + bits.trailing_zeros()))
      bits &= bits - 1
    }

    words &= words - 1
  }
}

// The terms whose counts are above the bar, or also equal to it if `equal` is all ones. That's the
// carry out of count + ~bar + equal.
inline fn reaching<planes>(counts: [Block], bar: [Block; planes], equal: u64) -> Block {
  var carry = [equal; 8]
  for p in 0..planes {
    for k in 0..8 { carry[k] = majority(counts[p][k], bar[p][k], carry[k]) }
  }

  carry
}

inline fn flipped_planes<planes>(number: Int) -> [Block; planes] {
  var flipped = [no_bits; planes]
  for p in 0..planes {
    flipped[p] = [if (number >> p) & 1 == 1 { 0 } else { ~u64(0) }; 8]
  }

  flipped
}

inline fn majority(a: u64, b: u64, c: u64) -> u64 { c ^ ((a ^ c) & (b ^ c)) }

// Has a bit for each word that isn't zero.
inline fn occupied(block: Block) -> u8 {
  var words = u8(0)
  for k in 0..8 {
    words |= if block[k] != 0 { u8(1) << k } else { 0 }
  }

  words
}

// Indexing a copy lets the original stay in a register.
inline fn word_of(block: Block, word: Int) -> u64 {
  var words = no_bits
  for k in 0..8 { words[k] = block[k] }
  words[word]
}
