// What the package promises of a stream, for claims to use. It calls none of the package's coding.

import ./screen { Field, Screen }

pub spec fn is_on_screen(field: Field, shown: Screen) -> Bool {
  0 <= field.row
    and 0 <= field.column < shown.columns
    and start_of(field, shown) < shown.characters.size
    and 0 <= field.length <= shown.characters.size - start_of(field, shown)
}

pub spec fn start_of(field: Field, shown: Screen) -> Int {
  field.row * shown.columns + field.column
}

pub spec fn is_typed(cell: Int, typing: [Field], shown: Screen) -> Bool {
  any field in typing { 0 <= cell - start_of(field, shown) < field.length }
}

// Says of each cell whether it's being typed in.
pub spec fn typed_cells(typing: [Field], shown: Screen) -> [Bool] {
  range_list(0, shown.characters.size).map(cell => is_typed(cell, typing, shown))
}
