test "an inverse undoes its matrix, and ignores the freedoms that it leaves out" {
  var matrix = Matrix {}, column = zeros
  for i in 0..freedoms {
    matrix.rows[i][i] = 2.0
    column[i] = F64(i + 1)
  }

  matrix.add_outer_product(column, 0.5)

  undone = matrix.inverse(freedoms).times(matrix.times(column))
  for i in 0..freedoms { expect undone[i].is_near(column[i], 1e-9) }
  expect matrix.inverse(rigid_freedoms).times(column)[rigid_freedoms..].all(it => it == 0.0)
}
