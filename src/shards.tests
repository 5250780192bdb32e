import ./samples

// The lost shards and the wanted ones of an 11 + 2 code, or why they're refused.
fn outcome(lost: [Text], wanted: [Text] = []) -> Text {
  request = parse_request(samples.cauchy(8, 11, 2), lost, wanted) catch e { return e.message }
  "{names(request.lost)} / {names(request.wanted)}"
}

test "shards are put in order, with data first" {
  expect outcome(["p1,d10,p0,d2"]) == "d2 d10 p0 p1 / d2 d10 p0 p1"
  expect outcome(["p1,d10,d0"], ["p1,d0"]) == "d0 d10 p1 / d0 p1"
}

test "a second list adds to the first" {
  expect outcome(["d3", "d1,p0"], ["p0", "d3"]) == "d1 d3 p0 / d3 p0"
}

test "an unknown shard is refused" {
  word = each(
    "d11",
    "p2",
    "t0",
    "d",
    "1",
    "",
    "D1",
    "d01",
    "d-1",
    "d+1",
    " d1",
    "d1.0",
    "é1",
    "d99999999999999999999",
  )
  reason = "\"{word}\" isn't a shard, as the code has d0 to d10 and p0 to p1"
  expect outcome(["d0,{word}"]) == "--lost: {reason}"
  expect outcome(["d0"], ["{word},d0"]) == "--want: {reason}"
}

test "an empty list, a repeated shard and a wanted survivor are refused" {
  expect outcome([""]) == "--lost: expected shards such as d2,d5,p1"
  expect outcome(["d0"], [""]) == "--want: expected shards such as d2,d5,p1"
  expect outcome(["d1,p1,d1"]) == "--lost: d1 is listed twice"
  expect outcome(["d1,p1"], ["p1", "p1"]) == "--want: p1 is listed twice"
  expect outcome(["d1,p0"], ["d1,p1"]) == "--want: p1 isn't lost"
}
