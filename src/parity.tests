import random

// The numbers of inputs give groups of one, two, four and seven outputs, with a short last group.
test "right parity passes, and one wrong bit in any output doesn't" {
  (inputs, outputs) = (each(3, 40, 200, 1100), 9)
  var rng = random.new(1)
  columns = List.filled_by(inputs, column => Size(column))
  rows = List.filled_by(outputs, row => columns.filter(_ => row != 4 and rng.chance(0.4)))
  var stripe = List.filled_by(inputs * packet_words, _ => rng.next())
  for row in rows {
    for at in 0..packet_words {
      var sum = u64(0)
      for column in row { sum ^= stripe[column * packet_words + at] }
      stripe.push(sum)
    }
  }

  checker = Checker.new(BitMatrix { columns: inputs, rows })
  for output in 0..outputs {
    var wrong = copy stripe
    wrong[(inputs + output) * packet_words + rng.below(packet_words)] ^= u64(1) << rng.below(64)
    expect not checker.take_parity(edit wrong, packets.zeros())
  }

  expect checker.take_parity(edit stripe, packets.zeros())
}
