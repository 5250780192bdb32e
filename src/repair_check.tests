import ./choices
import ./field { Field }
import ./samples

type Slip =
  | other_entry
  | swapped_rows
  | other_survivor
  | unknown_shard
  | lost_source
  | other_field
  | unwanted

test "a recipe with a slip is refused" {
  code = samples.cauchy(8, 3, 3)
  var request = shards.parse_request(code, ["d0,p0"], [])
  var recipe = choices.shortlist(code, request).remove(0)
  expect passes(recipe, code, request)

  match each(Slip.all) {
    :other_entry => recipe.matrix.rows[1][2] ^= 1
    :swapped_rows => recipe.matrix.rows.swap(0, 1)
    :other_survivor => recipe.reads[0] = :data(2)
    :unknown_shard => recipe.reads[2] = :parity(3)
    :lost_source => request.lost.push(recipe.reads[2])
    :other_field => recipe.matrix.field = Field.with_polynomial(8, 0x11b)
    :unwanted => _ = request.wanted.pop()
  }

  expect not passes(recipe, code, request)
}

test "data shows that a shard is undetermined only if it changes that shard and no survivor" {
  code = matrix.parse("1 1 1 1\n1 1 0 0", Field.standard(1))
  lost: List<Shard> = [:data(0), :data(1), :data(2)]
  expect shows_undetermined([1, 1, 0, 0], code, lost, :data(0))
  expect shows_undetermined([1, 0, 1, 0], code, lost + [Shard.parity(1)], :parity(1))
  expect not shows_undetermined([1, 1, 0, 0], code, lost, :data(2))
  expect not shows_undetermined([1, 0, 1, 0], code, lost, :data(2))
  expect not shows_undetermined([0, 0, 1, 1], code, lost, :data(2))
  expect not shows_undetermined([2, 2, 0, 0], code, lost, :data(0))
  expect not shows_undetermined([1, 1, 0], code, lost, :data(0))
}
