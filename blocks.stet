// Chooses the blocks that are worth copying.
//
// It probes changed cells all over the screen for where they came from, and grows a block from each
// that has a source. Those are then taken in order of what they save. As with rows, a poor choice
// can't make a stream wrong or longer.

import ./bitmap { word_size }
import ./outline { Outliner, Seed, with_outliner }
import ./probe { Prober, Sample, Shape, sample_size }
import ./screen { Screen }
import ./survey { Survey }
import ./wire { Block, block_order_size, block_reach }

// The search stops once it has done this much work, which keeps it inside the rule about time. A
// unit is about what it takes to probe one vector of the old screen.
const max_work = 12_000

// With fewer clues than this, a sample would match by chance.
const min_clues = 4

// A block has to pay for its order, with a byte to spare as the saving is only an estimate.
const min_saving = block_order_size + 2

// Fields cut one move into many blocks, so the moves of this many leads are tried before probing.
const recent_leads = 4

// A seed whose block would save this many bytes, if it were the only one.
data Lead { seed: Seed, distance: Int, saving: Int }

// A block, the bytes that it's estimated to save, and the cells that it leaves stale.
data Trial { block: Block, saving: Int, stale: List<u64> }

// Returns the blocks in the order that they have to be copied, and the cells that they leave stale.
// There are none if the order can't reach the whole screen.
pub fn choose(before: Screen, wanted: Screen, facts: Survey) -> (List<Block>, List<u64>) {
  require before.cell_count() == wanted.cell_count() == facts.cell_count
  claim result.1.size == facts.typed.size

  var chosen = List<Block>(), stale = copy facts.changed
  if facts.row_has_typing.size > block_reach or facts.columns > block_reach {
    return (chosen, stale)
  }

  var prober = Prober.new(before.cells(), wanted.cells(), facts)
  with_outliner(before, wanted, facts, outliner => {
    var leads = find_leads(outliner, edit prober)
    leads.sort_by_int(lead => -lead.saving)
    for lead in leads {
      trial = try_seed(outliner, lead.seed, stale)
      if trial.saving < min_saving { continue }
      chosen.push(trial.block)
      stale = trial.stale
    }
  })

  (chosen, stale)
}

// A clue is a changed cell that isn't just more of a run, and that no lead's block puts right. Each
// probe is at one that hasn't been in a sample yet.
fn find_leads(outliner: Outliner, edit prober: Prober) -> List<Lead> {
  (facts, columns) = (outliner.facts, outliner.columns)
  size = facts.cell_count
  var clues = List.filled_by(facts.changed.size, i => facts.changed[i] & facts.novel[i])
  var untried = copy clues, leads = List<Lead>(), work = 0, misses = 0, place: Size = 0
  while work < max_work {
    // Steps of the golden ratio spread the probes evenly, however soon they stop.
    place = (place + size * 618 / 1000 + 1) % size
    var cell = bitmap.first_in(place, size, i => untried[i])
    if cell == size { cell = bitmap.first_in(0, size, i => untried[i]) }
    if cell == size { break }

    // A shape is kept for as long as it finds blocks.
    var sample = prober.sample(cell, Shape.all[misses % Shape.all.size], clues)
    if sample.count < sample_size { sample = prober.sample(cell, :wide, clues) }
    bitmap.remove(edit untried, cell)
    for offset in sample.offsets { bitmap.remove(edit untried, cell + offset) }
    work += 16
    if sample.count < min_clues { continue }

    var source = recent_source(prober, cell, sample, leads)
    if source is none {
      source = prober.best_source(cell, sample)
      work += size / word_size
    }

    misses += 1
    from = source else continue
    if bitmap.has(facts.typed, from) { continue }
    seed = Seed {
      row: cell / columns,
      column: cell % columns,
      from_row: from / columns,
      from_column: from % columns,
    }

    trial = try_seed(outliner, seed, facts.changed)
    work += 64 + 4 * trial.block.height * columns.ceil_div(word_size)
    if trial.saving < min_saving { continue }
    misses -= 1
    leads.push(Lead { seed, distance: from - cell, saving: trial.saving })
    for i, stale in trial.stale {
      clues[i] &= stale
      untried[i] &= stale
    }
  }

  leads
}

// Returns a cell's source, if nearly all of its sample has moved as a recent lead did.
fn recent_source(prober: Prober, cell: Size, sample: Sample, leads: [Lead]) -> Size? {
  for lead in reverse leads.last_items(recent_leads) {
    from = cell + lead.distance
    if 0 <= from < prober.facts.cell_count and prober.score(cell, sample, from) >= sample_size - 2 {
      return from
    }
  }

  none
}

fn try_seed(outliner: Outliner, seed: Seed, stale: [u64]) -> Trial {
  block = outliner.grow(seed, stale)
  var left = copy stale
  outliner.copy_block(block, edit left)
  first = outliner.cell_at(block.row, 0) / word_size
  last = outliner.cell_at(block.row + block.height - 1, outliner.columns - 1) / word_size
  saving =
    estimate(stale, outliner.facts, first, last) - estimate(left, outliner.facts, first, last)
  Trial { block, saving, stale: left }
}

// Guesses at the bytes that it takes to paint the stale cells of some words, much as copies.stet
// does for rows. Only a run's first stale cell counts. A character is charged for its own cell and
// the two after it, any other space for an erase and a jump, and a new attribute for its order.
simd fn estimate(stale_cells: [u64], facts: Survey, first: Size, last: Size) -> Int {
  var size = 0, previous: u64 = 0, carry: u64 = 1
  for i in first..last + 1 {
    // Adding carries the bit of a run's first cell up to the next stale one.
    (stale, starts) = (stale_cells[i], ~facts.repeats[i] | carry)
    sum = (starts & ~stale) +% ~stale
    firsts = (starts | sum) & stale
    sent = firsts & ~facts.spaces[i]
    charged = sent | (sent <<% 1) | (sent <<% 2) | (previous >> 63) | (previous >> 62)
    size += charged.count_ones()
      + 2 * (firsts & ~charged).count_ones()
      + (stale & ~facts.joined[i]).count_ones()
    (previous, carry) = (sent, u64(sum < ~stale))
  }

  size
}
