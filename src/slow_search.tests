// The whole search from the slow models, with a schedule made for every circuit.
import random
import ./buffers
import ./matrix { Matrix }
import ./optimizer { Solution }
import ./scaling { Freedom }
import ./search { Settings }
import ./slow_order
import ./slow_pairs
import ./slow_reuse
import ./slow_scaling

pub fn solution(given: Matrix, settings: Settings) -> Solution {
  var found = List<Solution>()
  for index in 0..=settings.tries {
    var rng = random.stream(settings.seed, index)
    freedom = if index == 0 { Freedom.off } else { settings.freedom }
    factors = slow_scaling.sparse_scaling(given, freedom, edit rng)
    matrix = factors.apply(given)
    for limit in [100, 85, 0] {
      var circuit = slow_reuse.reuse_outputs(matrix.to_bits(), limit)
      if settings.scratch > 0 { circuit = slow_pairs.extract_pairs(circuit, edit rng) }
      plan = buffers.assign(slow_order.arrange(circuit, settings.scratch, edit rng))
      found.push(Solution { scaling: factors, matrix, plan })
    }
  }

  found.min_by(each => (each.plan.xors(), each.plan.scratch, each.plan.steps.size))
    else panic("there's always a try")
}
