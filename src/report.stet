// The text that the command prints.
import ./field { Width }
import ./matrix { Matrix }
import ./optimizer { Solution }
import ./schedule { Schedule }

pub fn solution_text(given: Matrix, found: Solution, scratch_limit: Size) -> Text {
  plan = found.plan
  scaling = """
    Scaling (each entry is the given one times its row's factor and its column's)
      rows     {found.scaling.rows.map(factor => "{factor}").join(" ")}
      columns  {found.scaling.columns.map(factor => "{factor}").join(" ")}

    """
  cost = """
    Cost (the schedule was checked symbolically against the matrix above)
      XORs, direct as given   {given.to_bits().direct_xors()}
      XORs, direct as scaled  {found.matrix.to_bits().direct_xors()}
      XORs in the schedule    {plan.xors()}
      scratch buffers         {plan.scratch} of {scratch_limit} allowed

    """
  [matrix_text(found.matrix), scaling, schedule_text(plan, given.field.width), cost].join("\n")
}

fn matrix_text(matrix: Matrix) -> Text {
  field = matrix.field
  var text = "Matrix over GF(2^{field.width}), polynomial 0x{field.polynomial.hex(1)}\n"
  digits = "{field.order() - 1}".size
  for row in matrix.rows {
    text.add("  {row.map(element => "{element}".pad_start(digits)).join(" ")}\n")
  }

  text
}

fn schedule_text(plan: Schedule, width: Width) -> Text {
  names = List.filled_by(plan.buffers(), buffer => buffer_name(plan, buffer, width))
  var text = "Schedule (dJ.B is packet B of data shard J, pI.B is parity, tN is scratch)\n"
  for step in plan.steps {
    adds_to_target = step.sources.size > 1 and step.sources[0] == step.target
    (operator, sources) = if adds_to_target {
      ("^=", step.sources[1..])
    } else {
      ("=", step.sources[..])
    }

    sum = if sources.is_empty() { "0" } else { sources.map(source => names[source]).join(" ^ ") }
    text.add("  {names[step.target]} {operator} {sum}\n")
  }

  text
}

fn buffer_name(plan: Schedule, buffer: Size, width: Width) -> Text {
  output = buffer - plan.inputs
  if output < 0 {
    "d{buffer / width}.{buffer % width}"
  } else if output < plan.outputs {
    "p{output / width}.{output % width}"
  } else {
    "t{output - plan.outputs}"
  }
}
