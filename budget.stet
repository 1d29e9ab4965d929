// How much work the search for blocks may do, and what each of its steps costs.
//
// It keeps the search inside the rule about time. It counts work and reads no clock, so a stream is
// the same on any machine. A unit is about what it takes to probe one vector of the old screen. The
// numbers were found by timing the samples in bench/limits.stet, and changing one changes streams.

import ./bitmap { word_size }
import ./wire { Block }

// The search and the coding after it share this much time. Each break, which is a run or a change
// of attribute, makes the coding slower and so leaves the search less.
const shared_work = 53_000
const work_per_break = 6
const max_work = 31_000

// The last of the work is kept for following leads.
const kept_work = 3000

// The search gives up sooner if it finds little, and sooner still if there are many breaks.
const max_patience = 18_000
const min_patience = max_patience / 3
const patience_per_break = 3

// Each sure lead buys patience for the bytes that it saves, up to about what a tall block takes to
// find.
const patience_per_byte = 3
const max_lead_patience = 550

// Picking a cell to probe takes a pass over a bitmap, and a trial takes a copy of one.
const pick_work = 24
const trial_work = 48

// Marking a word's stale cells, or estimating their bytes, is quicker than probing a vector.
const words_per_unit = 2

// The work that one probe may do to break a tie.
const max_tie_work = 1000

// `patience` is how much of the work that's left may be done without another sure lead.
pub type Budget { pub readonly work_left: Size, patience: Size }

pub fn Budget.new(breaks: Size) -> Budget {
  Budget {
    work_left: (shared_work - work_per_break * breaks).clamp(min_patience + kept_work, max_work),
    patience: max(max_patience - patience_per_break * breaks, min_patience),
  }
}

pub fn Budget.may_probe(self) -> Bool { @work_left > kept_work and @patience > 0 }

pub fn Budget.is_spent(self) -> Bool { @work_left == 0 }

pub fn Budget.charge_pick(edit self) { @spend(pick_work) }

pub fn Budget.charge_probe(edit self, cell_count: Size) { @spend(cell_count / word_size) }

// Returns how many sources that tie may be compared over an area.
pub fn most_ties(area: Block) -> Size { 1 + max_tie_work / tie_work(area) }

pub fn Budget.charge_ties(edit self, area: Block, count: Size) {
  require count <= most_ties(area)

  @spend(count * tie_work(area))
}

// A trial grows a block, marks the cells that it leaves stale, and estimates what that saves.
pub fn Budget.charge_trial(edit self, block: Block, words_seen: u16, words_estimated: Size) {
  @spend(trial_work + Int(words_seen) + (words_in(block) + words_estimated) / words_per_unit)
}

pub fn Budget.charge_copy(edit self, block: Block) { @spend(words_in(block) / words_per_unit) }

pub fn Budget.reward_sure_lead(edit self, saving: Size) {
  @patience = min(@patience + min(patience_per_byte * saving, max_lead_patience), max_patience)
}

fn Budget.spend(edit self, work: Size) {
  (@work_left, @patience) = (max(@work_left - work, 0), max(@patience - work, 0))
}

fn tie_work(area: Block) -> Size { 1 + words_in(area) }

fn words_in(block: Block) -> Size { block.height * block.width.ceil_div(word_size) }
