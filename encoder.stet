// Works out which cells need painting, and has the painter paint them.

import ./painter { Mark, Painter }
import ./screen { Field, OffScreen, Position, Screen }

pub fn encode(before: Screen, wanted: Screen, typing: [Field]) -> List<u8> fails OffScreen {
  require before.columns == wanted.columns, before.cell_count() == wanted.cell_count()

  var marks = compare(before, wanted)
  for field in typing {
    start = wanted.index_of(Position { row: field.row, column: field.column }, field.length)
    marks[start..start + field.length].fill(:typed)
  }

  var painter = Painter.new()
  painter.paint(wanted, marks, 0, wanted.cell_count(), wanted.cursor_index)
  painter.stream
}

simd fn compare(shown: Screen, wanted: Screen) -> List<Mark> {
  require shown.cell_count() == wanted.cell_count()

  var marks = List.filled(wanted.cell_count(), Mark.correct)
  for cell in 0..marks.size {
    differs = (shown.characters[cell] != wanted.characters[cell])
      | (shown.attributes[cell] != wanted.attributes[cell])
    marks[cell] = if differs { :stale } else { :correct }
  }

  marks
}
