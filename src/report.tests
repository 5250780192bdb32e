import ./schedule { Step }

test "each kind of step and of buffer" {
  steps = [
    Step { target: 8, sources: [0, 3] },
    Step { target: 4, sources: [8] },
    Step { target: 4, sources: [4, 1, 2] },
    Step { target: 7, sources: [] },
  ]

  plan = Schedule { inputs: 4, outputs: 4, scratch: 1, steps }
  text = schedule_text(plan, 2, [:data(0), :data(1), :parity(0), :parity(1)])
  expect text.lines()[1..].join("\n")
    == "  t0 = d0.0 ^ d1.1\n  p0.0 = t0\n  p0.0 ^= d0.1 ^ d1.0\n  p1.1 = 0"
}

test "speeds, and a run that the clock couldn't time" {
  speeds = Speeds {
    bytes: 6000,
    given: Times { by_xor: 3000, by_step: 600 },
    scaled: Times { by_xor: 2000, by_step: 0 },
    schedule: Times { by_xor: 1000, by_step: 400 },
  }

  expect speeds_text(speeds) == """
    Speed (on 6,000 random bytes, with each method's parity checked)
                        a pass per XOR   a pass per step
      direct as given        2.00 GB/s        10.00 GB/s
      direct as scaled       3.00 GB/s         too quick
      schedule               6.00 GB/s        15.00 GB/s
      against given              3.00x             1.50x
      against scaled             2.00x         too quick

    """
}
