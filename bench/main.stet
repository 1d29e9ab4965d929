// Times the encoder and the decoder on typical and hostile updates, and prints their sizes.

import random
import repainter { Field, Screen }
import extra/timing

data Update { name: Text, before: Screen, wanted: Screen, typing: List<Field> = [] }

const words: List<Text> = [
  "JOB", "step", "ended", "dataset", "allocated", "RC=0000", "SYS1.LINKLIB", "on",
]

// Shows a job log from one of its lines on. Every fifth line is highlighted.
fn job_log(rows: Size, columns: Size, first_line: Int) -> Screen {
  var shown = Screen.new(rows, columns)
  for row in 0..rows {
    line = first_line + row
    var rng = random.new(u64(line)), text = "{line.zero_pad(5)} "
    length = rng.between(columns / 3, columns)
    while text.size < length { text.add("{words[rng.below(words.size)]} ") }
    shown.put(row, 0, text.first_bytes(length), attribute: if line % 5 == 0 { 8 } else { 0 })
  }

  shown
}

// Shows an empty table, in which most rows are alike.
fn ruled_form(rows: Size, columns: Size) -> Screen {
  var shown = Screen.new(rows, columns)
  for row in 0..rows {
    pattern = if row % 4 == 0 { "+-----------" } else { "|           " }
    shown.put(row, 0, pattern.repeat(columns).first_bytes(columns), attribute: 3)
    if row % 4 == 1 { shown.put(row, 2, "Seat {row}", attribute: 7) }
  }

  shown
}

// With few kinds of character and attribute, every branch is hard to predict and every plan is
// tried.
fn noise(rows: Size, columns: Size, kinds: Int, seed: u64) -> Screen {
  var rng = random.new(seed)
  characters = List.filled_by(rows * columns, _ => u8(32 + rng.below(kinds)))
  attributes = List.filled_by(rows * columns, _ => u8(rng.below(8) / 7))
  var shown = Screen.from_grids(columns, characters, attributes)
  shown.put(1, 0, characters[..columns])
  shown.put(2, 0, characters[..columns])
  shown
}

fn updates(rows: Size, columns: Size) -> List<Update> {
  log = job_log(rows, columns, 100)
  var ticked = copy log
  ticked.put(0, columns - 8, "12:00:01")
  ticked.move_cursor(rows - 1, 5)
  (noisy, noisier) = (noise(rows, columns, 3, 1), noise(rows, columns, 3, 2))
  fields = List.filled_by(rows - 3, i => Field { row: i + 3, column: 20, length: 10 })
  [
    Update { name: "clock tick", before: log, wanted: ticked },
    Update { name: "scroll up", before: log, wanted: job_log(rows, columns, 101) },
    Update { name: "scroll down", before: log, wanted: job_log(rows, columns, 97) },
    Update { name: "next page", before: log, wanted: job_log(rows, columns, 100 + rows) },
    Update { name: "new form", before: log, wanted: ruled_form(rows, columns) },
    Update { name: "noise", before: noisy, wanted: noisier },
    Update { name: "noise, typing", before: noisy, wanted: noisier, typing: fields },
  ]
}

fn report(rows: Size, columns: Size) {
  Console.print("{rows} rows of {columns}:")
  for update in updates(rows, columns) {
    stream = repainter.encode(update.before, update.wanted, update.typing)
    repainted = repainter.repaint(update.wanted, update.typing)
    (screens, streams) = (timing.inputs([update]), timing.inputs([stream]))
    times = timing.run(timing.Options { time_per_case: 200ms, rounds: 10 }, (edit bench) => {
      bench.time("encode", screens, u => repainter.encode(u.before, u.wanted, u.typing))
      bench.time("apply", streams, bytes => repainter.apply(update.before, bytes))
    })

    var line = "  {update.name.pad_end(14)}{"{stream.size}".pad_start(8)} bytes"
    line.add(" of {"{repainted.size}".pad_start(7)}")
    for case in times.cases {
      line.add("   {case.name}{(case.median() / 1000.0).to_fixed(1).pad_start(8)} us")
    }

    Console.print(line)
  }
}

fn main() {
  report(24, 80)
  report(43, 132)
  report(1000, 1000)
}
