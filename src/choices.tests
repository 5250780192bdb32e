import ./field { Field }
import ./slow_choices
import ./samples { Damage, Sample }

// What each of the shortlist's recipes reads.
fn reads(code: Matrix, lost: Str, wanted: [Text] = []) -> List<Text> {
  request = shards.parse_request(code, [lost], wanted)
  shortlist(code, request).map(recipe => shards.names(recipe.reads))
}

fn binary(rows: Str) -> Matrix { matrix.parse(rows, Field.standard(1)) }

test "the shortlist is the slow model's" (sample: Sample, damage: Damage) {
  code = Sample { ..sample, width: sample.width % 2 + 1 }.matrix()
  request = damage.request(code)
  expect shortlist(code, request) == slow_choices.shortlist(code, request)
}

test "fewer reads come before fewer XORs" {
  expect reads(matrix.parse("1 1 1\n1 167 0", Field.standard(8)), "d0") == ["d1 p1"]
}

test "equal choices go by their parity numbers, lowest first, and eight are kept" {
  expect reads(binary("1 0\n0 1\n".repeat(6)), "d0,d1")
    == ["p0 p1", "p0 p3", "p0 p5", "p0 p7", "p0 p9", "p0 p11", "p1 p2", "p1 p4"]
}

test "lost parity is encoded again if the data survives, even if it has a copy" {
  expect reads(binary("1 1 1\n1 1 1"), "p0") == ["d0 d1 d2"]
}

test "choices are compared, unless several shards are lost and over 12 parity shards survive" {
  code = binary("1 1 1\n".repeat(13) + "1 0 0")
  expect reads(code, "d0") == ["p13"]
  expect reads(code, "d0,p0,p1", ["d0"]) == ["p13"]
  expect reads(code, "d0,p0", ["d0"]) == ["d1 d2 p1"]
}

test "a choice that wasn't compared still has no member to spare" {
  code = binary("1 1 0\n".repeat(13) + "0 0 1")
  expect reads(code, "d0,d1,d2", ["d2"]) == ["p13"]
  expect reads(code, "d0,d1,d2").is_empty()
}
