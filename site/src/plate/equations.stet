// Solves linear equations by Gaussian elimination. Each row has the factors of the unknowns, and
// then its right-hand side. An unknown that the equations leave open is given as 0.
pub fn solve(take rows: List<List<F64>>) -> List<F64> {
  count = rows.size
  for column in 0..count {
    var largest = column
    for row in column + 1..count {
      if rows[row][column].abs() > rows[largest][column].abs() { largest = row }
    }

    rows.swap(column, largest)
    pivot = rows[column][column]
    if pivot == 0.0 { continue }
    for row in 0..count {
      if row == column { continue }
      ratio = rows[row][column] / pivot
      for term in column..=count { rows[row][term] -= ratio * rows[column][term] }
    }
  }

  List.filled_by(count, i => if rows[i][i] == 0.0 { 0.0 } else { rows[i][count] / rows[i][i] })
}

expect solve([[0.0, 2.0, 6.0], [4.0, 1.0, 11.0]]) == [2.0, 3.0]
expect solve([[0.0, 0.0]]) == [0.0]
expect solve([]).is_empty()
