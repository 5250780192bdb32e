import ./field { Field }
import ./slow_choices
import ./samples { Damage, Sample }

test "the first of the shortest schedules wins" {
  code = samples.cauchy(4, 4, 4)
  request = shards.parse_request(code, [each("d0", "d2", "d0,d1", "d1,d3", "d2,d3,p1")], [])
  settings = Settings { scratch: each(0, 2), freedom: :off, tries: 1, seed: 5 }
  all = choices.shortlist(code, request).map(recipe => {
    Repair { recipe, found: optimizer.optimize(recipe.matrix, settings) }
  })

  expect plan(code, request, settings.scratch, 1, 5)
    == all.sorted_by(one => one.found.plan.xors())[0]
}

test "rank breaks a tie" {
  code = matrix.parse("1 1\n1 1", Field.standard(1))
  request = shards.parse_request(code, ["d0"], [])
  expect shards.names(plan(code, request, 0, none, 0).recipe.reads) == "d1 p0"
}

test "just the wanted shards that no choice rebuilds are named" (sample: Sample, damage: Damage) {
  code = Sample { ..sample, width: sample.width % 2 + 1 }.matrix()
  request = damage.request(code)
  named = request.wanted.filter(shard => {
    slow_choices.shortlist(code, Request { ..request, wanted: [shard] }).is_empty()
  })

  repair = plan(code, request, 2, 1, 0) catch e {
    expect e.undetermined == named
    return
  }

  expect named.is_empty() and repair.found.fault is none
}
