// The text that the command prints.
import ./benchmark { Speeds, Times }
import ./field { Width }
import ./matrix { Matrix }
import ./optimizer { Solution }
import ./repair { Repair }
import ./schedule { Schedule }
import ./shards { Shard }

pub fn solution_text(given: Matrix, found: Solution, scratch_limit: Size) -> Text {
  scaling = """
    Scaling (each entry is the given one times its row's factor and its column's)
      rows     {found.scaling.rows.map(factor => "{factor}").join(" ")}
      columns  {found.scaling.columns.map(factor => "{factor}").join(" ")}

    """
  steps = schedule_text(found.plan, given.field.width, shards.all(given))
  [matrix_text(found.matrix), scaling, steps, cost_text(given, found, scratch_limit)].join("\n")
}

pub fn repair_text(repair: Repair, scratch_limit: Size) -> Text {
  (recipe, found) = (repair.recipe, repair.found)
  summary = """
    Repair
      rebuilds  {shards.names(recipe.rebuilds)}
      reads     {if recipe.reads.is_empty() { "none" } else { shards.names(recipe.reads) }}

    """
  steps = schedule_text(found.plan, recipe.matrix.field.width, recipe.reads + recipe.rebuilds)
  cost = cost_text(recipe.matrix, found, scratch_limit)
  [summary, matrix_text(found.matrix), steps, cost].join("\n")
}

fn cost_text(given: Matrix, found: Solution, scratch_limit: Size) -> Text {
  plan = found.plan
  """
    Cost (the schedule was checked symbolically against the matrix above)
      XORs, direct as given   {given.to_bits().direct_xors()}
      XORs, direct as scaled  {found.matrix.to_bits().direct_xors()}
      XORs in the schedule    {plan.xors()}
      scratch buffers         {plan.scratch} of {scratch_limit} allowed

    """
}

fn matrix_text(matrix: Matrix) -> Text {
  field = matrix.field
  var text = "Matrix over GF(2^{field.width}), polynomial 0x{field.polynomial.hex(1)}\n"
  if matrix.columns == 0 { return text }

  digits = "{field.order() - 1}".size
  for row in matrix.rows {
    text.add("  {row.map(element => "{element}".pad_start(digits)).join(" ")}\n")
  }

  text
}

// `touched` has the shards of the schedule's inputs, and then those of its outputs.
fn schedule_text(plan: Schedule, width: Width, touched: [Shard]) -> Text {
  require touched.size * width == plan.inputs + plan.outputs

  names = shards.packet_names(touched, width) + List.filled_by(plan.scratch, number => "t{number}")
  var text = "Schedule (dJ.B is packet B of data shard J, pI.B is parity, tN is scratch)\n"
  for step in plan.steps {
    adds_to_target = step.sources.size > 1 and step.sources[0] == step.target
    (operator, sources) = if adds_to_target {
      ("^=", step.sources[1..])
    } else {
      ("=", step.sources[..])
    }

    sum = if sources.is_empty() { "0" } else { sources.map(source => names[source]).join(" ^ ") }
    text.add("  {names[step.target]} {operator} {sum}\n")
  }

  text
}

pub fn speeds_text(speeds: Speeds) -> Text {
  (given, scaled, plan) = (speeds.given, speeds.scaled, speeds.schedule)
  """
    Speed (on {speeds.bytes.with_commas()} random bytes, with each method's parity checked)
    {speed_row("", "a pass per XOR", "a pass per step")}
    {rate_row("direct as given", speeds.bytes, given)}
    {rate_row("direct as scaled", speeds.bytes, scaled)}
    {rate_row("schedule", speeds.bytes, plan)}
    {gain_row("against given", given, plan)}
    {gain_row("against scaled", scaled, plan)}

    """
}

fn speed_row(label: Str, by_xor: Str, by_step: Str) -> Text {
  "  {label.pad_end(18)}{by_xor.pad_start(14)}{by_step.pad_start(18)}"
}

// Bytes in a nanosecond are gigabytes in a second.
fn rate_row(label: Str, bytes: Int, times: Times) -> Text {
  speed_row(label, ratio(bytes, times.by_xor, " GB/s"), ratio(bytes, times.by_step, " GB/s"))
}

fn gain_row(label: Str, direct: Times, plan: Times) -> Text {
  speed_row(label, ratio(direct.by_xor, plan.by_xor, "x"), ratio(direct.by_step, plan.by_step, "x"))
}

fn ratio(amount: Int, nanos: Int, unit: Str) -> Text {
  if amount == 0 or nanos == 0 { return "too quick" }
  "{(F64(amount) / F64(nanos)).to_fixed(2)}{unit}"
}
