// Times the encoder and the decoder on typical and hostile updates, and prints their sizes.

import repainter
import extra/timing
import ./samples { hostile, typical }

// Each kind of update is timed on several variants, or the processor would learn its branches.
fn report(rows: Size, columns: Size, variant_count: Size) {
  Console.print("{rows} rows of {columns}:")
  variants =
    List.filled_by(variant_count, i => typical(rows, columns, i) + hostile(rows, columns, i))
  for kind, update in variants[0] {
    stream = repainter.encode(update.before, update.wanted, update.typing)
    repainted = repainter.repaint(update.wanted, update.typing)
    alike = variants.map(each_variant => each_variant[kind])
    screens = timing.inputs(alike)
    streams =
      timing.inputs(alike.map(u => (u.before, repainter.encode(u.before, u.wanted, u.typing))))
    times = timing.run(timing.Options { time_per_case: 200ms, rounds: 10 }, (edit bench) => {
      bench.time("encode", screens, u => repainter.encode(u.before, u.wanted, u.typing))
      bench.time("apply", streams, ((before, bytes)) => repainter.apply(before, bytes))
    })

    var line = "  {update.name.pad_end(14)}{"{stream.size}".pad_start(8)} bytes"
    line.add(" of {"{repainted.size}".pad_start(7)}")
    for case in times.cases {
      line.add("   {case.name}{(case.median() / 1000.0).to_fixed(1).pad_start(9)} us")
    }

    Console.print(line)
  }
}

fn main() {
  report(24, 80, variant_count: 32)
  report(43, 132, variant_count: 32)
  report(1000, 1000, variant_count: 1)
}
