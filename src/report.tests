import ./schedule { Step }

test "each kind of step and of buffer" {
  steps = [
    Step { target: 8, sources: [0, 3] },
    Step { target: 4, sources: [8] },
    Step { target: 4, sources: [4, 1, 2] },
    Step { target: 7, sources: [] },
  ]

  text = schedule_text(Schedule { inputs: 4, outputs: 4, scratch: 1, steps }, 2)
  expect text.lines()[1..].join("\n")
    == "  t0 = d0.0 ^ d1.1\n  p0.0 = t0\n  p0.0 ^= d0.1 ^ d1.0\n  p1.1 = 0"
}
