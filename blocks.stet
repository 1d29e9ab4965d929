// Chooses the blocks that are worth copying.
//
// It probes stale cells all over the screen for where they came from, and grows a block from each
// that has a source. A short skim tries samples of whole rows, and then a sweep tries small ones.
// The blocks are taken in order of what they save, and what's left is searched again. As with rows,
// a poor choice can't make a stream wrong or longer. budget.stet says when it has to stop.

import ./bitmap { word_size }
import ./budget { Budget }
import ./doubt { GaveUp }
import ./outline { Outliner, Seed, with_outliner }
import ./probe { Prober, Sample, Shape, sample_size }
import ./screen { Screen }
import ./survey { Survey }
import ./wire { Block, block_order_size, block_reach }

// With fewer clues than this, a sample would match by chance.
const min_clues = 4

// How many probes of one skim may find nothing.
const max_misses = 3

// A block has to pay for its order, with a byte to spare as the saving is only an estimate.
const min_saving = block_order_size + 2

// A few words often match by chance. So a block that saves less than this may hide a better one,
// and waits until the last sweep is over.
const sure_saving = 25

// Fields cut one move into many blocks, so the moves of this many leads are tried before probing.
const recent_leads = 4

// A seed, the block that grew from it, and the bytes that it would have saved when it was found.
data Lead { seed: Seed, block: Block, distance: i32, saving: Int }

// A block, the bytes that it's estimated to save, and the cells that it leaves stale.
data Trial { block: Block, saving: Int, stale: List<u64> }

type Search {
  outliner: read Outliner,
  prober: Prober,
  chosen: List<Block> = [],
  stale: List<u64>,
  unexplained: List<u64>,  // The stale cells that no sure lead would put right.
  leads: List<Lead> = [],
  budget: Budget,
  turn: Size = 0,     // Which shape of sample is next.
  fraction: u16 = 0,  // How far through the untried cells the last probe was.
}
  where prober.facts.cell_count == outliner.facts.cell_count,
    stale.size == outliner.facts.typed.size,
    unexplained.size == stale.size,
    turn < shape_count
  claim @leads.all(lead => @outliner.has_seed(lead.seed) and @outliner.has_block(lead.block))

const shape_count = 4

// Returns the blocks in the order that they have to be copied, and the cells that they leave stale.
// There are none if the order can't reach the whole screen.
pub fn choose(before: Screen, wanted: Screen, facts: Survey) -> (List<Block>, List<u64>)
    fails GaveUp {
  require before.cell_count() == wanted.cell_count() == facts.cell_count
  claim if succeeds { result.1.size == facts.typed.size }

  if facts.row_has_typing.size > block_reach or facts.columns > block_reach {
    return ([], facts.changed)
  }

  with_outliner(before, wanted, facts, outliner => {
    prober = Prober.new(before.cells(), wanted.cells(), facts)
    var search = Search {
      outliner,
      prober,
      stale: facts.changed,
      unexplained: facts.changed,
      budget: Budget.new(breaks: facts.count_breaks(facts.changed)),
    }

    // Text is sought first. Blanks tell less, but help to place a block that has little else.
    search.skim()
    search.sweep(uses_blanks: false, [:square, :wide, :narrow, :wide])
    if not search.chosen.is_empty() { search.skim() }
    for _ in 0..2 {
      search.sweep(uses_blanks: true, [:column, :narrow, :wide, :square])
    }

    search.follow_leads(min_saving)
    (search.chosen, search.stale)
  })
}

// Looks for blocks that have their rows to themselves, until a few probes have found none. In
// repetitive text or long runs, it takes a sample of whole rows to tell one place from another.
fn Search.skim(edit self) fails GaveUp {
  facts = @outliner.facts
  var misses = 0
  while misses < max_misses and @budget.may_probe() {
    decreases @budget.work_left

    // The inside of a run tells little, unless its neighbors are right as they are.
    clues = List.filled_by(@unexplained.size, i => {
      (cells, repeats) = (@unexplained[i], facts.repeats[i])
      cells & ~(repeats & (repeats >> 1) & ((cells <<% 1) | (cells >> 1)))
    })

    cell = @next_cell(clues) else break
    sample = @prober.spread_sample(cell, clues)
    source = if sample.count < min_clues {
      none
    } else {
      @recent_source(cell, sample) else @probe_and_break_ties(cell, sample)
    }

    if @find_lead(cell, source) is some(trial) and trial.saving >= sure_saving { continue }

    // Another sample of so few clues would be the same.
    if bitmap.count(clues) <= sample_size { break }
    misses += 1
  }
}

// Probes until each clue has been in a sample or is put right by a lead, and follows the sure
// leads. A clue is a stale cell that isn't just more of a run.
fn Search.sweep(edit self, uses_blanks: Bool, shapes: [Shape; shape_count]) fails GaveUp {
  facts = @outliner.facts
  var clues = List.filled_by(@stale.size, i => {
    dull = if uses_blanks {
      facts.repeats[i] & (@stale[i] <<% 1)
    } else {
      facts.repeats[i] | (facts.spaces[i] & facts.joined[i])
    }

    @unexplained[i] & ~dull
  })

  var untried = copy clues
  while @budget.may_probe() {
    decreases @budget.work_left

    cell = @next_cell(untried) else break
    var sample = @prober.sample(cell, shapes[@turn], clues)
    if sample.count < min_clues { sample = @prober.sample(cell, :wide, clues) }
    bitmap.remove(edit untried, cell)
    for offset in sample.offsets { bitmap.remove(edit untried, cell + offset) }
    if sample.count < min_clues { continue }

    source = @recent_source(cell, sample) else @probe(cell, sample)
    trial = @find_lead(cell, source) else {
      @turn = (@turn + 1) % shape_count
      continue
    }

    for i, stale in trial.stale { untried[i] &= stale }

    // A shape is kept for as long as it finds sure leads.
    if trial.saving < sure_saving {
      @turn = (@turn + 1) % shape_count
    } else {
      for i, stale in trial.stale { clues[i] &= stale }
    }
  }

  @follow_leads(sure_saving)
  @unexplained = copy @stale
}

// Steps of the golden ratio spread the probes evenly, however soon they stop.
const golden_step = 40_503

// Returns the cell of a set that's to be probed next, unless it's empty.
inline fn Search.next_cell(edit self, cells: [u64]) -> Size? fails GaveUp {
  require cells.size == @stale.size

  @budget.charge_pick()
  @fraction = @fraction +% golden_step
  cell = try cell_at_fraction(cells, @fraction)
  if cell >= @outliner.facts.cell_count { fail GaveUp {} }
  cell
}

// Returns the cell that's this many 65,536ths of the way through a set, unless it's empty.
simd fn cell_at_fraction(cells: [u64], fraction: u16) -> Size? {
  require cells.size <= bitmap.size_for(block_reach * block_reach)

  var skipped = bitmap.count(cells) * fraction / 65_536
  for i, word in cells {
    if skipped < word.count_ones() { return i * word_size + bitmap.nth_bit(word, skipped) }
    skipped -= word.count_ones()
  }

  none
}

fn Search.probe(edit self, cell: Size, sample: Sample) -> Size? {
  require cell < @prober.facts.cell_count
  claim (result else 0) < @prober.facts.cell_count

  @budget.charge_probe(@prober.facts.cell_count)
  @prober.best_source(cell, sample)
}

// Of the sources that match a spread sample best, returns the one that does most for its rows.
fn Search.probe_and_break_ties(edit self, cell: Size, sample: Sample) -> Size? {
  require cell < @prober.facts.cell_count
  proved require sample.surrounds(cell, @prober.facts.cell_count)
  claim (result else 0) < @prober.facts.cell_count

  nearest = try @probe(cell, sample)
  top = (cell + sample.offsets[0]) / @outliner.columns
  bottom = (cell + sample.offsets[sample_size - 1]) / @outliner.columns
  area = @outliner.enclose(top, max(top, bottom), @unexplained)
  sources = @prober.ties(cell, nearest, most: budget.most_ties(area))
  if sources.size == 1 { return nearest }
  @budget.charge_ties(area, sources.size)
  sources.max_by(from => @outliner.count_right(area, i32(from - cell), @unexplained))
}

// Notes a lead and returns its trial, if a cell has a source, and their block is worth copying.
fn Search.find_lead(edit self, cell: Size, source: Size?) -> Trial? {
  require max(cell, source else 0) < @outliner.facts.cell_count
  claim if result is some(trial) { trial.stale.size == @stale.size }

  (facts, columns) = (@outliner.facts, @outliner.columns)
  from = try source
  if bitmap.has(facts.typed, from) { return none }
  seed = Seed {
    row: cell / columns,
    column: cell % columns,
    from_row: from / columns,
    from_column: from % columns,
  }

  trial = @try_seed(seed)
  if trial.saving < min_saving { return none }
  @leads.push(Lead { seed, block: trial.block, distance: i32(from - cell), saving: trial.saving })
  if trial.saving >= sure_saving {
    @budget.reward_sure_lead(trial.saving)
    for i, stale in trial.stale { @unexplained[i] &= stale }
  }

  trial
}

// Returns a cell's source, if nearly all of its sample has moved as a recent lead did.
fn Search.recent_source(self, cell: Size, sample: Sample) -> Size? {
  require cell < @prober.facts.cell_count
  claim (result else 0) < @prober.facts.cell_count

  for lead in reverse @leads.last_items(recent_leads) {
    from = cell + lead.distance
    if 0 <= from < @prober.facts.cell_count
        and @prober.score(cell, sample, from) >= sample_size - 2 {
      return from
    }
  }

  none
}

// Takes the leads that saved at least this much, best first. A block is grown again if those before
// it may have done some of its work, and is dropped if there's no time for that.
fn Search.follow_leads(edit self, least: Int) {
  @leads.sort_by_int(lead => lead.saving)
  while @leads.last() is some(Lead { seed, block, saving, .. }) and saving >= least {
    _ = @leads.pop()
    if not @chosen.any(earlier => overlaps(block, earlier)) {
      @budget.charge_copy(block)
      @outliner.copy_block(block, edit @stale)
      @chosen.push(block)
      continue
    }

    if @budget.is_spent() { continue }
    trial = @try_seed(seed)
    if trial.saving < min_saving { continue }
    @chosen.push(trial.block)
    @stale = trial.stale
  }
}

fn overlaps(a: Block, b: Block) -> Bool {
  max(a.row, b.row) < min(a.row + a.height, b.row + b.height)
    and max(a.column, b.column) < min(a.column + a.width, b.column + b.width)
}

fn Search.try_seed(edit self, seed: Seed) -> Trial {
  require @outliner.has_seed(seed)
  claim result.stale.size == @stale.size, @outliner.has_block(result.block)

  (facts, columns) = (@outliner.facts, @outliner.columns)
  (block, words_seen) = @outliner.grow(seed, @stale)
  var left = copy @stale
  @outliner.copy_block(block, edit left)
  first = @outliner.cell_at(block.row, 0) / word_size
  last = @outliner.cell_at(block.row + block.height - 1, columns - 1) / word_size
  @budget.charge_trial(block, words_seen, words_estimated: last - first)
  saving = estimate(@stale, facts, first, last) - estimate(left, facts, first, last)
  Trial { block, saving, stale: left }
}

// Guesses at the bytes that it takes to paint the stale cells of some words, much as copies.stet
// does for rows. Only a run's first stale cell counts. A character is charged for its own cell and
// the two after it, any other space for an erase and a jump, and a new attribute for its order.
simd fn estimate(stale_cells: [u64], facts: Survey, first: Size, last: Size) -> Size {
  require last < stale_cells.size == facts.typed.size

  var size = 0, previous: u64 = 0, carry: u64 = 1
  for i in first..last + 1 {
    // Adding carries the bit of a run's first cell up to the next stale one.
    (stale, starts) = (stale_cells[i], ~facts.repeats[i] | carry)
    sum = (starts & ~stale) +% ~stale
    firsts = (starts | sum) & stale
    sent = firsts & ~facts.spaces[i]
    charged = sent | (sent <<% 1) | (sent <<% 2) | (previous >> 63) | (previous >> 62)
    size += charged.count_ones()
      + 2 * (firsts & ~charged).count_ones()
      + (stale & ~facts.joined[i]).count_ones()
    (previous, carry) = (sent, u64(sum < ~stale))
  }

  size
}
