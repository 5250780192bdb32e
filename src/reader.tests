// A model of somebody who uses the printed output. It reads the text, follows the schedule
// one XOR at a time, and works out the matrix's parity for itself. It calls none of the program.

// The lines of the section whose heading starts with these words.
pub fn section(output: Str, heading: Str) -> List<Text> {
  for part in output.split_text("\n\n") {
    if part.starts_with(heading) { return part.lines()[1..].map(line => "{line.trim()}") }
  }

  panic("there's no section {heading}")
}

pub fn numbers(line: Str) -> List<Int> { line.words().filter_map(word => word.to_int()) }

fn product(a: Int, b: Int, polynomial: Int) -> Int {
  if b == 0 { return 0 }
  doubled = min(a * 2, (a * 2) ^ polynomial)
  (a * (b % 2)) ^ product(doubled, b / 2, polynomial)
}

pub fn scaled(
  rows: [List<Int>],
  by_row: [Int],
  by_column: [Int],
  polynomial: Int,
) -> List<List<Int>> {
  List.filled_by(by_row.size, i => List.filled_by(by_column.size, j => {
    product(rows[i][j], product(by_row[i], by_column[j], polynomial), polynomial)
  }))
}

// What the direct method costs for a matrix.
pub fn direct_cost(rows: [List<Int>], width: Int, polynomial: Int) -> Int {
  var xors = 0
  for row in rows {
    for bit in 0..width { xors += max(wanted(row, bit, width, polynomial).size - 1, 0) }
  }

  xors
}

// The data packets whose XOR is this packet of a row's parity.
fn wanted(row: [Int], bit: Int, width: Int, polynomial: Int) -> Set<Text> {
  var packets = Set<Text>()
  for shard, element in row {
    for packet in 0..width {
      if (product(element, 1 << packet, polynomial) >> bit) & 1 == 1 {
        packets.add("d{shard}.{packet}")
      }
    }
  }

  packets
}

pub data Usage { xors: Int, scratch: Int }

// Expects the schedule to compute the printed matrix, and returns what that took.
pub fn follow(output: Str, width: Int, polynomial: Int) -> Usage {
  var held = Map<Text, Set<Text>>(), unread = Set<Text>(), xors = 0
  for line in section(output, "Schedule") {
    words = line.words().list()
    (target, sources) = (words[0], words[2..].filter(word => word != "^" and word != "0"))
    expect not target.starts_with("d") and not sources.has(target)
    if words[1] == "=" {
      // If this replaced something that nothing had read, that was either needed or wasted.
      expect not unread.has(target)
      held[target] = Set()
      xors += max(sources.size - 1, 0)
    } else {
      expect words[1] == "^="
      xors += sources.size
    }

    for source in sources {
      added = if source.starts_with("d") {
        Set.of(["{source}"])
      } else {
        copy contents(held, source)
      }

      before = contents(held, target)
      held[target] = before.union(added).difference(before.intersection(added))
      _ = unread.swap_remove(source)
    }

    unread.add(target)
  }

  for shard, line in section(output, "Matrix") {
    for bit in 0..width {
      expect contents(held, "p{shard}.{bit}") == wanted(numbers(line), bit, width, polynomial)
    }
  }

  expect unread.all(name => name.starts_with("p"))
  Usage { xors, scratch: held.count((name, _) => name.starts_with("t")) }
}

fn contents(held: Map<Text, Set<Text>>, name: Str) -> Set<Text> {
  held.get(name) else panic("{name} is read before it's written")
}
