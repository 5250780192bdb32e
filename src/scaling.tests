import ./samples

fn is_allowed(rows: [Factor], columns: [Factor], freedom: Freedom) -> Bool {
  Scaling { rows, columns }.is_allowed(samples.cauchy(3, 2, 1), freedom)
}

test is_allowed {
  [7], [1, 7], :both => true
  [8], [1, 1], :both => false
  [1], [1, 8], :both => false
  [1], [1], :both    => false
  [7], [1, 1], :rows => true
  [1], [1, 2], :rows => false
  [1], [1, 1], :off  => true
  [2], [1, 1], :off  => false
}

fn makes_plain(rows: [Factor], columns: [Factor]) -> Bool {
  given = Matrix { field: Field.standard(3), columns: 3, rows: [[1, 1, 1], [2, 0, 3]] }
  Scaling { rows, columns }.makes_plain(given, 1)
}

test makes_plain {
  [7, 1], [5, 1, 6] => true
  [1, 1], [5, 1, 1] => false
  [1, 1], [5, 2, 6] => false
  [1, 5], [1, 1, 7] => false  // This gives the same entries, but the row's factor isn't 1.
}
