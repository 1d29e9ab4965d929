// What the package promises of a stream, for claims to use. It calls none of the package's coding.

import ./effect { Source }
import ./screen { Field, Screen }

pub spec fn is_on_screen(field: Field, shown: Screen) -> Bool {
  0 <= field.row
    and 0 <= field.column < shown.columns
    and start_of(field, shown) < shown.characters.size
    and 0 <= field.length <= shown.characters.size - start_of(field, shown)
}

pub spec fn start_of(field: Field, shown: Screen) -> Int {
  field.row * shown.columns + field.column
}

pub spec fn is_typed(cell: Int, typing: [Field], shown: Screen) -> Bool {
  any field in typing { 0 <= cell - start_of(field, shown) < field.length }
}

// Says of each cell whether it's being typed in.
pub spec fn typed_cells(typing: [Field], shown: Screen) -> [Bool] {
  range_list(0, shown.characters.size).map(cell => is_typed(cell, typing, shown))
}

// Whether a stream brings a terminal from `before` to `wanted`. No order may paint a typed cell or
// copy over it, and nothing that's been typed may end up anywhere else.
pub spec fn updates(stream: [u8], before: Screen, wanted: Screen, typed: [Bool]) -> Bool {
  effect.outcome(stream, wanted) is :obeyed(done)
    and done.cursor == wanted.cursor_index
    and spares(done.cells, typed)
    and every cell, source in done.cells {
      typed.get(cell) == true or shows(source, cell, before, wanted)
    }
}

// The same, for a terminal that may show anything.
pub spec fn repaints(stream: [u8], wanted: Screen, typed: [Bool]) -> Bool {
  effect.outcome(stream, wanted) is :obeyed(done)
    and done.cursor == wanted.cursor_index
    and every cell, source in done.cells {
      if typed.get(cell) == true {
        source is :untouched
      } else {
        is_painted_as(source, cell, wanted)
      }
    }
}

pub spec fn spares(cells: [Source], typed: [Bool]) -> Bool {
  every cell, source in cells {
    (typed.get(cell) != true or source is :untouched)
      and not (source is :old_cell(from) and typed.get(from) == true)
  }
}

pub spec fn shows(source: Source, cell: Int, before: Screen, wanted: Screen) -> Bool {
  0 <= cell < wanted.characters.size
    and effect.gives(source, cell, before, wanted.characters[cell], wanted.attributes[cell])
}

pub spec fn is_painted_as(source: Source, cell: Int, wanted: Screen) -> Bool {
  0 <= cell < wanted.characters.size
    and source == :painted(wanted.characters[cell], wanted.attributes[cell])
}
