// Makes fields and unknown stretches, for the tests and the benchmarks.

import /screen { Field }

// Returns the field that begins at a cell, counting row after row.
pub fn field_at(cell: Int, length: Int, columns: Int) -> Field {
  Field { row: cell / columns, column: cell % columns, length }
}

// Returns a field for each row of a rectangle. Each pair is rows and then columns.
pub fn rectangle(corner: (Int, Int), size: (Int, Int)) -> List<Field> {
  List.filled_by(size.0, i => Field { row: corner.0 + i, column: corner.1, length: size.1 })
}
