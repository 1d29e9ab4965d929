// Times the encoder and the decoder on typical and hostile updates, and prints their sizes.

import random
import repainter { Field, Screen }
import extra/timing

data Update { name: Text, before: Screen, wanted: Screen, typing: List<Field> = [] }

const words: List<Text> = [
  "JOB", "step", "ended", "dataset", "allocated", "RC=0000", "SYS1.LINKLIB", "on",
]

// Shows a job log from one of its lines on. Every fifth line is highlighted.
fn job_log(rows: Size, columns: Size, first_line: Int) -> Screen {
  var shown = Screen.new(rows, columns)
  for row in 0..rows {
    line = first_line + row
    var rng = random.new(u64(line)), text = "{line.zero_pad(5)} "
    length = rng.between(columns / 3, columns)
    while text.size < length { text.add("{words[rng.below(words.size)]} ") }
    shown.put(row, 0, text.first_bytes(length), attribute: if line % 5 == 0 { 8 } else { 0 })
  }

  shown
}

// Shows an empty table, in which most rows are alike.
fn ruled_form(rows: Size, columns: Size) -> Screen {
  var shown = Screen.new(rows, columns)
  for row in 0..rows {
    pattern = if row % 4 == 0 { "+-----------" } else { "|           " }
    shown.put(row, 0, pattern.repeat(columns).first_bytes(columns), attribute: 3)
    if row % 4 == 1 { shown.put(row, 2, "Seat {row}", attribute: 7) }
  }

  shown
}

// With few kinds of character and attribute, every branch is hard to predict and every plan is
// tried.
fn noise(rows: Size, columns: Size, kinds: Int, seed: u64) -> Screen {
  var rng = random.new(seed)
  characters = List.filled_by(rows * columns, _ => u8(32 + rng.below(kinds)))
  attributes = List.filled_by(rows * columns, _ => u8(rng.below(8) / 7))
  var shown = Screen.from_grids(columns, characters, attributes)
  shown.put(1, 0, characters[..columns])
  shown.put(2, 0, characters[..columns])
  shown
}

fn updates(rows: Size, columns: Size, variant: Size) -> List<Update> {
  top = 100 * (variant + 1)
  log = job_log(rows, columns, top)
  var ticked = copy log
  ticked.put(0, columns - 8, "12:00:01")
  ticked.move_cursor(rows - 1, 5)
  (noisy, noisier) = (noise(rows, columns, 3, u64(top)), noise(rows, columns, 3, u64(top + 1)))
  fields = List.filled_by(rows - 3, i => Field { row: i + 3, column: 20, length: 10 })
  [
    Update { name: "clock tick", before: log, wanted: ticked },
    Update { name: "scroll up", before: log, wanted: job_log(rows, columns, top + 1) },
    Update { name: "scroll down", before: log, wanted: job_log(rows, columns, top - 3) },
    Update { name: "next page", before: log, wanted: job_log(rows, columns, top + rows) },
    Update { name: "new form", before: log, wanted: ruled_form(rows, columns) },
    Update { name: "noise", before: noisy, wanted: noisier },
    Update { name: "noise, typing", before: noisy, wanted: noisier, typing: fields },
  ]
}

// Each kind of update is timed on several variants, or the processor would learn its branches.
fn report(rows: Size, columns: Size, variant_count: Size) {
  Console.print("{rows} rows of {columns}:")
  variants = List.filled_by(variant_count, variant => updates(rows, columns, variant))
  for kind, update in variants[0] {
    stream = repainter.encode(update.before, update.wanted, update.typing)
    repainted = repainter.repaint(update.wanted, update.typing)
    alike = variants.map(each_variant => each_variant[kind])
    screens = timing.inputs(alike)
    streams =
      timing.inputs(alike.map(u => (u.before, repainter.encode(u.before, u.wanted, u.typing))))
    times = timing.run(timing.Options { time_per_case: 200ms, rounds: 10 }, (edit bench) => {
      bench.time("encode", screens, u => repainter.encode(u.before, u.wanted, u.typing))
      bench.time("apply", streams, ((before, bytes)) => repainter.apply(before, bytes))
    })

    var line = "  {update.name.pad_end(14)}{"{stream.size}".pad_start(8)} bytes"
    line.add(" of {"{repainted.size}".pad_start(7)}")
    for case in times.cases {
      line.add("   {case.name}{(case.median() / 1000.0).to_fixed(1).pad_start(9)} us")
    }

    Console.print(line)
  }
}

fn main() {
  report(24, 80, variant_count: 32)
  report(43, 132, variant_count: 32)
  report(1000, 1000, variant_count: 1)
}
