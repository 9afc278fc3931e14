// Vectors and matrices that have an entry for each way in which a mannequin can move: across, down,
// and then a turn of each part about its pivot.
import ../rules/body { Part, part_count }

pub const across = 0
pub const down = 1
pub fn turn(part: Part) -> Int { 2 + Int(part) }

pub const freedoms = 2 + part_count

// A locked mannequin has only the first three, since turning its hips turns all of it.
pub const rigid_freedoms = 3

pub type Column = [F64; freedoms]
pub const zeros: Column = [0.0; freedoms]

pub fn dot(a: Column, b: Column) -> F64 {
  var sum = 0.0
  for i in 0..freedoms { sum += a[i] * b[i] }
  sum
}

pub fn add_scaled(edit sum: Column, column: Column, scale: F64) {
  if scale == 0.0 { return }
  for i in 0..freedoms { sum[i] += column[i] * scale }
}

pub data Matrix { rows: [Column; freedoms] = [zeros; freedoms] }

pub fn Matrix.times(self, column: Column) -> Column {
  var product = zeros
  for i in 0..freedoms { product[i] = dot(@rows[i], column) }
  product
}

pub fn Matrix.add_outer_product(edit self, column: Column, scale: F64) {
  for i in 0..freedoms { add_scaled(edit @rows[i], column, column[i] * scale) }
}

// Inverts the first `size` rows and columns by Gauss-Jordan elimination, and leaves the rest zero.
// A matrix of masses is positive definite, so no rows need to be swapped.
pub fn Matrix.inverse(self, size: Int) -> Matrix {
  var left = copy self, right = Matrix {}
  for i in 0..size { right.rows[i][i] = 1.0 }
  for pivot in 0..size {
    scale = 1.0 / left.rows[pivot][pivot]
    (left_row, right_row) = (scaled(left.rows[pivot], scale), scaled(right.rows[pivot], scale))
    for row in 0..size {
      share = left.rows[row][pivot]
      add_scaled(edit left.rows[row], left_row, -share)
      add_scaled(edit right.rows[row], right_row, -share)
    }

    left.rows[pivot] = left_row
    right.rows[pivot] = right_row
  }

  right
}

pub fn scaled(take column: Column, scale: F64) -> Column {
  for i in 0..freedoms { column[i] *= scale }
  column
}
