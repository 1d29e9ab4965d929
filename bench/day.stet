// Times a training center's day: 200,000 updates, taken in turn from 300 terminals, each encoded
// and then applied. It prints a checksum of the streams, so that two builds can be compared.
// With the argument --blocks, the host allows block copies.

import random { Rng }
import repainter { Field, Screen }
import ./classroom { Session }

const update_count = 200_000
const terminal_count = 300

table Kind | percent: Int {
  small    | 40
  scroll   | 25
  page     | 20
  switch   | 13
  repaint  | 2
}

// `sent` is the host's record of the terminal, and `shown` is what the terminal has decoded.
type Terminal { session: Session, sent: Screen, shown: Screen }

data Update { kind: Kind, wanted: Screen, typing: List<Field> }

data Tally { count: Int = 0, bytes: Int = 0, encoding: Duration = 0s, applying: Duration = 0s }

fn new_terminal(edit rng: Rng, number: Int) -> Terminal {
  (rows, columns) = if number % 5 == 4 { (43, 132) } else { (24, 80) }
  session = Session.new(edit rng, rows, columns)
  Terminal { sent: session.draw(), shown: session.draw(), session }
}

// A menu or a form can't be scrolled or paged, so each turn goes to the kind that's furthest behind
// its share, give or take a few, among those that are possible.
fn next_update(edit rng: Rng, edit session: Session, edit counts: [Int]) -> Update {
  total = counts.sum()
  possible = Kind.all.filter(kind => session.shows_document() or kind is not :scroll | :page)
  lags = possible.map(kind => (total * kind.percent - counts[Int(kind)] * 100) + rng.below(2000))
  kind = possible[lags.find_max_by(lag => lag) else panic("some kind is always possible")]
  counts[Int(kind)] += 1
  match kind {
    :small => session.change_a_little(edit rng)
    :scroll => session.scroll(edit rng)
    :page => session.turn_page(edit rng)
    :switch => session.switch(edit rng)
    :repaint => {}
  }

  Update { kind, wanted: session.draw(), typing: session.typing(edit rng) }
}

fn report(name: Str, tally: Tally) {
  var line = "{name.pad_end(8)}{"{tally.count}".pad_start(7)} updates"
  line.add("{"{tally.bytes / tally.count}".pad_start(6)} bytes each")
  for (job, time) in [("encode", tally.encoding), ("apply", tally.applying)] {
    line.add(
      "   {job}{(time.float_seconds() * 1e6 / F64(tally.count)).to_fixed(2).pad_start(7)} us"
    )
  }

  Console.print(line)
}

fn main() {
  allow_blocks = Env.args().any(arg => arg == "--blocks")
  var rng = random.new(1), checksum: u64 = 0
  var terminals = List.filled_by(terminal_count, number => new_terminal(edit rng, number))
  var counts = List.filled(Kind.all.size, 0), tallies = List.filled(Kind.all.size, Tally {})
  for done in 0..update_count by terminal_count {
    // A round's screens are drawn first, so they aren't in the nearest cache when they're coded.
    round_size = min(terminal_count, update_count - done)
    updates =
      List.filled_by(round_size, i => next_update(edit rng, edit terminals[i].session, edit counts))
    for i, update in take updates {
      edit terminal = terminals[i]
      start = Clock.monotonic()
      stream = if update.kind is :repaint {
        repainter.repaint(update.wanted, update.typing)
      } else {
        repainter.encode(terminal.sent, update.wanted, update.typing, allow_blocks: allow_blocks)
      }

      encoded = Clock.monotonic()
      terminal.shown = repainter.apply(terminal.shown, stream)
      applied = Clock.monotonic()

      edit tally = tallies[Int(update.kind)]
      tally.count += 1
      tally.bytes += stream.size
      tally.encoding += encoded - start
      tally.applying += applied - encoded
      for byte in stream { checksum = (checksum ^ u64(byte)) *% 0x100_0000_01b3 }

      // The typed cells weren't sent, so the host takes them from the terminal.
      if update.typing.is_empty() and terminal.shown != update.wanted { panic("a screen is wrong") }
      terminal.sent = copy terminal.shown
    }
  }

  for kind in Kind.all { report(kind.name, tallies[Int(kind)]) }
  (encoding, applying) =
    (tallies.sum(tally => tally.encoding), tallies.sum(tally => tally.applying))
  Console.print("The day took {encoding + applying}: {encoding} to encode and {applying} to apply.")
  Console.print("{tallies.sum(tally => tally.bytes)} bytes, with checksum {checksum.hex(16)}")
}
