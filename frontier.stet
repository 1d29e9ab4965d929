// Finds the fewest bytes that put a stretch of cells right, working from left to right.
//
// It's a shortest path over the cursor's places, with no stale cell left behind. Three facts keep
// it quick:
//
// - Attributes can be left out of the search. An order that paints no stale cell is no cheaper than
//   a jump, so a best path only needs the attributes of the stale cells, in turn.
// - Getting further never costs less. So it's enough to know the furthest place for each cost,
//   which is that cost's frontier, and the time goes by the stream's bytes and not by the cells.
// - Headers differ by at most a byte. So a write should start wherever its characters would bring
//   the total lowest, and at the last such place if there's a tie.
//
// Of two orders that end a path at the same cost, a jump is chosen, then an erase, a write and a
// repeat, and then the shorter. Jumps have to come first, or an erase of correct cells might be
// chosen, and then need an attribute that wasn't counted.

import ./bitmap
import ./doubt { GaveUp }
import ./hops { Hops }
import ./pieces { Stretch }
import ./screen { Cells }
import ./survey { Survey }
import ./wire { Opcode, max_count, max_short_count }

// `write_start` is where to start a write that covers one more cell for one more byte, if any does.
data Frontier { place: Size, write_start: Int } where no_write <= write_start <= place

const no_write = -1

data Step { opcode: Opcode, count: wire.Count }

// The frontiers of each of a plan's stretches. The size is in bytes, and leaves out the hops.
pub type SlowSearch {
  pub readonly size: Size,
  stale: [u64],
  stretches: List<(Stretch, List<Frontier>)>,
}

pub fn SlowSearch.new(
  wanted: Cells,
  facts: Survey,
  stale: [u64],
  stretches: [Stretch],
) -> SlowSearch fails GaveUp {
  require wanted.characters.size == facts.cell_count, stale.size == facts.typed.size
  proved require stretches.all(stretch => stretch.to <= facts.cell_count)
  claim if succeeds { result.fits(facts, stretches.size) }

  searched = stretches.map(stretch => (stretch, advance(facts, stale, stretch)))
  var size = attribute_bytes(wanted, facts, stale)
  for (_, frontiers) in searched { size = Size.of(size + frontiers.size) else fail GaveUp {} }
  SlowSearch { size, stale, stretches: searched }
}

pub spec fn SlowSearch.fits(self, facts: Survey, stretch_count: Int) -> Bool {
  @stale.size == facts.typed.size
    and @stretches.size == stretch_count
    and every searched in @stretches { searched.0.to <= facts.cell_count }
}

// Returns the stream.
pub fn SlowSearch.write(self, wanted: Cells, facts: Survey, hops: Hops) -> List<u8> fails GaveUp {
  require wanted.characters.size == facts.cell_count
  proved require @fits(facts, hops.count() - 1)

  var stream = copy hops.orders_of(0), attribute: u8 = 0
  stream.reserve_exact(@size + hops.size() - stream.size)
  for index, (stretch, frontiers) in @stretches {
    paint(wanted, facts, @stale, stretch, frontiers, edit attribute, edit stream)
    stream.extend(hops.orders_of(index + 1))
  }

  stream
}

// Returns the bytes that it takes to set the attribute of each stale cell in turn.
fn attribute_bytes(wanted: Cells, facts: Survey, stale: [u64]) -> Size {
  require wanted.characters.size == facts.cell_count, stale.size == facts.typed.size

  end = wanted.attributes.size
  var bytes = 0, attribute: u8 = 0, place = bitmap.first_in(0, end, i => stale[i])
  while place < end {
    invariant 0 <= bytes <= 2 * place

    next = wanted.attributes[place]
    bytes += if next == attribute { 0 } else { wire.header_size(Int(next) + 1) }
    attribute = next
    place = bitmap.first_in(place + 1, end, i => ~facts.joined[i])
    place = bitmap.first_in(place, end, i => stale[i])
  }

  bytes
}

// Adds a stretch's orders to a stream, given the attribute that it has left the terminal in.
simd fn paint(
  wanted: Cells,
  facts: Survey,
  stale: [u64],
  stretch: Stretch,
  frontiers: [Frontier],
  edit attribute: u8,
  edit stream: List<u8>,
) fails GaveUp {
  require stretch.to <= wanted.characters.size == facts.cell_count, stale.size == facts.typed.size

  var steps = List<Step>(), place = stretch.to, cost = frontiers.size
  steps.reserve(16)
  while cost > 0 {
    invariant stretch.from <= place and place + steps.sum(step => step.count) == stretch.to

    if place == stretch.from { fail GaveUp {} }
    step = last_step(facts, stale, frontiers[..cost], max(stretch.from, place - max_count), place)
    steps.push(step)
    place -= step.count
    cost -= wire.header_size(step.count)
      + (if step.opcode == :write { step.count } else { Int(step.opcode == :repeat) })
  }

  for step in reverse steps {
    if step.opcode != :jump_forward and wanted.attributes[place] != attribute {
      attribute = wanted.attributes[place]
      wire.put(edit stream, :set_attribute(attribute))
    }

    wire.put(edit stream, match step.opcode {
      :write => :write(wanted.characters[place..place + step.count])
      :repeat => :repeat(step.count, wanted.characters[place])
      :erase => :erase(step.count)
      else => :jump_forward(step.count)
    })

    place += step.count
  }
}

// Returns the best order that ends at `place`, given the frontiers of all the lower costs.
inline fn last_step(
  facts: Survey,
  stale: [u64],
  frontiers: [Frontier],
  earliest: Size,
  place: Size,
) -> Step fails GaveUp {
  require frontiers.size >= 1, stale.size == facts.typed.size
  require earliest < place <= min(earliest + max_count, facts.cell_count)
  claim if succeeds { result.count <= place - earliest }

  (cost, jump_start) = (frontiers.size, bitmap.after_last_in(earliest, place, i => stale[i]))
  if count_to(frontiers, cost, jump_start, place) is some(count) {
    return Step { opcode: :jump_forward, count }
  }

  run_start = bitmap.after_last_in(earliest + 1, place, i => ~facts.repeats[i]) - 1
  if bitmap.has(facts.spaces, place - 1)
      and count_to(frontiers, cost, run_start, place) is some(count) {
    return Step { opcode: :erase, count }
  }

  last = frontiers[cost - 1]
  if jump_start == place and last.place == place - 1 and last.write_start != no_write {
    if last.write_start < earliest { fail GaveUp {} }
    return Step { opcode: :write, count: place - last.write_start }
  }

  count = count_to(frontiers, cost - 1, run_start, place) else fail GaveUp {}
  Step { opcode: :repeat, count }
}

// Returns the count of an order that starts no sooner than `earliest` and ends at `place`, if one
// can with the path up to its header costing no more than `cost`.
inline fn count_to(frontiers: [Frontier], cost: Int, earliest: Size, place: Size) -> wire.Count? {
  require earliest <= place <= earliest + max_count

  if earliest == place { return none }
  short_start = max(earliest, place - max_short_count)
  if cost >= 1 and short_start <= frontiers[cost - 1].place { return place - short_start }
  if cost >= 2 and earliest <= frontiers[cost - 2].place { return place - earliest }
  none
}

// Returns the frontier of each cost that isn't enough to cross the stretch.
fn advance(facts: Survey, stale: [u64], stretch: Stretch) -> List<Frontier> fails GaveUp {
  require stretch.to <= facts.cell_count, stale.size == facts.typed.size

  var frontiers = List<Frontier>(), place: Int = stretch.from
  frontiers.reserve(64)

  // How far two and three more bytes are known to reach.
  var second = place, third = place

  // Where the correct cells from `place` on end, and those that are like it, and its attribute.
  var gap_end = -1, run_end = -1, attribute_end = -1

  // A place's excess is how much more it costs to reach than a byte for each cell.
  var write_start = 0, write_excess = 0, next_gain = -1
  while place < stretch.to {
    invariant 0 <= write_start <= place and -stretch.to <= write_excess <= 2 * stretch.to
    decreases 3 * stretch.to + 1 - frontiers.size

    // No cell takes more than two bytes.
    cost = frontiers.size
    if cost > 2 * stretch.to { fail GaveUp {} }
    if place > gap_end { gap_end = bitmap.first_in(place, stretch.to, i => stale[i]) }
    is_typed = bitmap.has(facts.typed, place)
    if place >= run_end {
      run_end = if is_typed {
        place
      } else {
        bitmap.first_in(place + 1, stretch.to, i => ~facts.repeats[i])
      }
    }

    if place >= attribute_end or cost - place <= write_excess {
      (write_start, write_excess) = (place, cost - place)
    } else if place - write_start >= max_count {
      (write_start, write_excess) = best_write_start(frontiers, place)
    }

    if place >= attribute_end {
      attribute_end = bitmap.first_in(place + 1, stretch.to, i => ~facts.joined[i])
    }

    can_write =
      not is_typed and write_excess + place + wire.header_size(place + 1 - write_start) <= cost

    // Until just before another order could gain on it, a long write goes a cell for each byte.
    if place - write_start >= max_short_count
        and can_write
        and second <= place + 1
        and third <= place + 2 {
      if place >= next_gain { next_gain = first_gain(facts, stale, place + 1, stretch.to) }
      end = min(next_gain - 2, write_start + max_count - 1)
      if place < end {
        for cell in place..end { frontiers.push(Frontier { place: cell, write_start }) }
        place = end
        continue
      }
    }

    frontiers.push(Frontier { place, write_start: if can_write { write_start } else { no_write } })

    free_end = if bitmap.has(facts.spaces, place) { max(gap_end, run_end) } else { gap_end }

    (short, long) = (place + max_short_count, place + max_count)
    (place, second, third) = (
      max(max(second, min(free_end, short)), place + Int(can_write)),
      max(third, max(min(free_end, long), min(run_end, short))),
      min(run_end, long),
    )
  }

  frontiers
}

// Returns the first cell in start..end that a write can't go on to, or that's the second of a gap
// or of a run of spaces, or the third of any run. If there's none, it returns `end`.
inline fn first_gain(facts: Survey, stale: [u64], start: Size, end: Size) -> Size {
  require 1 <= start <= end <= facts.cell_count, stale.size == facts.typed.size
  claim result <= end

  bitmap.first_in(start, end, i => {
    (repeats, previous) = (facts.repeats[i], max(i - 1, 0))
    after_stale = (stale[i] <<% 1) | (stale[previous] >> 63)
    after_repeat = (repeats <<% 1) | (facts.repeats[previous] >> 63)
    ~facts.joined[i] | ~(stale[i] | after_stale) | (repeats & (facts.spaces[i] | after_repeat))
  })
}

// Returns the best start of a write that covers the cell at `place`, and its excess.
//
// This scan is only needed when the best start falls out of reach. The next best has a higher
// excess, and a write adds at most two to that, so there are only a few scans in every max_count
// cells.
fn best_write_start(frontiers: [Frontier], place: Size) -> (Int, Int) {
  proved require frontiers.all(frontier => frontier.place <= place)
  claim 0 <= result.0 <= place and -place <= result.1 <= frontiers.size

  var start: Int = place, excess = frontiers.size - place
  for cost, frontier in reverse frontiers {
    if frontier.place <= place - max_count { break }
    if cost - frontier.place < excess { (start, excess) = (frontier.place, cost - frontier.place) }
  }

  (start, excess)
}
