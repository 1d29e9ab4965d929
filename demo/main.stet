// A host updates a terminal while a student types a command on it, and again when they've finished.

import codec
import repainter { Field, Screen }

const rows = 6
const columns = 40
const bright: u8 = 8
const command_field = Field { row: rows - 1, column: 5, length: 20 }

const job_log: List<Text> = [
  "JOB 41 PAYROLL started in class A",
  "STEP 1 COMPILE ended with code 0",
  "STEP 2 LINK ended with code 4",
  "STEP 3 RUN read 1,204 records",
  "JOB 41 PAYROLL ended normally",
]

fn log_screen(clock: Str, first_line: Int) -> Screen {
  var screen = Screen.new(rows, columns)
  screen.put(0, 0, "== JOB LOG ===================== {clock} =", attribute: bright)
  for row in 1..rows - 1 { screen.put(row, 0, job_log[first_line + row - 1]) }
  screen.put(rows - 1, 0, "===>", attribute: bright)
  screen.move_cursor(command_field.row, command_field.column)
  screen
}

fn show(title: Str, stream: [u8], terminal: Screen) {
  Console.print("{title}: {stream.size} bytes")
  if stream.size <= 20 { Console.print("  {codec.hex(stream)}") }
  for row in terminal.characters.chunks(columns) { Console.print("  |{row.utf8_lossy()}|") }
  Console.print(
    "  The cursor is at row {terminal.cursor().row}, column {terminal.cursor().column}."
  )
}

fn main() {
  // The host doesn't know what a terminal shows at first, so it begins with a repaint.
  var sent = log_screen("09:00", 0)
  first = repainter.repaint(sent)
  var terminal = repainter.apply(Screen.new(rows, columns), first)
  show("Connected", first, terminal)

  // Until the student has finished, the host only knows which field they may be typing in. It
  // doesn't know where their cursor is, so its updates leave that alone.
  command = "submit payro"
  terminal.put(command_field.row, command_field.column, command)
  terminal.move_cursor(command_field.row, command_field.column + command.size)

  // The host suggests a command of its own, which has to wait for them.
  var scrolled = log_screen("09:01", 1)
  scrolled.put(command_field.row, command_field.column, "print output of 41")

  for (title, wanted) in [
    ("The clock ticks", log_screen("09:01", 0)),
    ("The log scrolls", scrolled),
  ] {
    stream = repainter.encode(sent, wanted, typing: [command_field], leave_cursor: true)
    terminal = repainter.apply(terminal, stream)
    show(title, stream, terminal)

    // This isn't always `wanted`, since the stream leaves out the typed cells.
    sent = repainter.apply(sent, stream)
  }

  // Now the host hears what was typed, and can paint the field and place the cursor.
  sent.put(command_field.row, command_field.column, command)
  last = repainter.encode(sent, scrolled)
  show("The student finishes", last, repainter.apply(terminal, last))
}
