// Finds the same path as frontier.stet, several times faster, if no order would reach max_count.
//
// It takes the stale cells a piece at a time. A piece is one of these:
//
// - Text that only a write can paint. It may have holes of up to three cells, such as a space, a
//   double letter or a cell that's already right, where breaking off the write would gain nothing.
// - A lone space, which is erased unless a write goes over it.
// - A run of like cells, from the first that's stale to the last. An erase or a repeat may begin
//   before that and end after it, and so do the work of a jump.
//
// Between pieces the cost rises by at most two, so two places are enough to describe it.

import ./bitmap { word_size }
import ./path { Path, Step, Stretch }
import ./survey { Survey }
import ./wire { Opcode, max_count, max_short_count }

// The best order that ends with a piece, and the piece before that order. For a run, it's the write
// that could cover it, and the rest is in a `Run`.
data Piece { start: u32, end: u32, previous: u32, kind: Kind }

table Kind {
  text
  space
  run
}

// A fill is an erase or a repeat.
data Run {
  start: u32,
  first_stale: u32,
  // A fill that begins up to here does as well with a short header as a long one.
  short_limit: u32,
  same_cost_to: u32,
  one_more_to: u32,
  fill: Opcode,
  ends_with_write: Bool,
}

// Scratch space, which records how each piece was reached.
pub type Trail { pieces: List<Piece> = [], runs: List<Run> = [], before_write: Size = 0 }

pub fn Trail.new() -> Trail { Trail {} }

trait Observer {
  begin(edit self, first: Size, is_new_write: Bool)
  note_run(edit self, run: Run)
  finish(edit self, start: Int, end: Int, kind: Kind)
}

Trail is Observer {
  inline fn begin(edit self, _first: Size, is_new_write: Bool) {
    @before_write = if is_new_write { @pieces.size - 1 } else { @before_write }
  }

  inline fn note_run(edit self, run: Run) { @runs.push(run) }

  inline fn finish(edit self, start: Int, end: Int, kind: Kind) {
    previous = if kind == :space { @pieces.size - 1 } else { @before_write }
    @pieces.push(Piece { start: u32(start), end: u32(end), previous: u32(previous), kind })
  }
}

// Adds up the bytes of the orders that set attributes.
type AttributeChanges { attributes: [u8], current: u8, size: Int = 0 }

AttributeChanges is Observer {
  inline fn begin(edit self, first: Size, _is_new_write: Bool) {
    next = @attributes[first]
    @size += Int(next != @current) * wire.header_size(Int(next) + 1)
    @current = next
  }

  inline fn note_run(edit self, _run: Run) {}

  inline fn finish(edit self, _start: Int, _end: Int, _kind: Kind) {}
}

// What's known once a piece has been painted.
type Progress {
  end: Int,
  cost: Int = 0,

  // The last places that take no more bytes to reach, and one more. The rest take two more.
  same_cost_to: Int,
  one_more_to: Int,

  // The best start of a write, and how much more it costs to reach than a byte for each cell.
  write_start: Int,
  write_excess: Int = 1 << 60,
}

// The pieces in one word of cells. The last three only mean anything at a piece's first cell.
data Cuts { firsts: u64, lasts: u64, runs: u64, spaces: u64, cut_off: u64 }

// Puts the stretch's orders before those that a path already has. Returns false, and adds nothing,
// if an order might reach max_count.
pub simd fn Trail.search(
  edit self,
  facts: Survey,
  stale: [u64],
  stretch: Stretch,
  edit found: Path,
) -> Bool {
  if stretch.to > u32.max_value() - 2 * max_count { return false }
  @pieces.clear()
  @runs.clear()
  @pieces.push(Piece { start: 0, end: u32(stretch.from), previous: 0, kind: :text })
  cost = walk(facts, stale, stretch, edit self) else return false
  found.size += cost
  @trace_back(stretch.to, edit found.reversed_steps)
  true
}

// Returns the bytes that the stretch's orders take, with those that set attributes, or none if an
// order might reach max_count.
pub simd fn measure(
  facts: Survey,
  stale: [u64],
  stretch: Stretch,
  attributes: [u8],
  edit attribute: u8,
) -> Int? {
  var changes = AttributeChanges { attributes, current: attribute }
  cost = try walk(facts, stale, stretch, edit changes)
  attribute = changes.current
  cost + changes.size
}

// Returns the cost of crossing a stretch, and reports each piece as it goes.
inline fn walk<O: Observer>(
  facts: Survey,
  stale: [u64],
  stretch: Stretch,
  edit observer: O,
) -> Int? {
  Stretch { from, to } = stretch
  var at = Progress {
    end: from,
    same_cost_to: from,
    one_more_to: from + max_short_count,
    write_start: from,
  }

  for index in from / word_size..=to / word_size {
    base = index * word_size
    left = stale[index] & bitmap.span(index, at.end, to)
    if left == 0 { continue }
    if base + word_size - at.write_start > max_count { return none }
    cuts = cut(facts, stale, index, left)
    var firsts = cuts.firsts, lasts = cuts.lasts
    while firsts != 0 {
      (bit, first) = (firsts & (0 -% firsts), base + firsts.trailing_zeros())
      (cost, oldest) = (at.cost_to(first), at.write_start)
      is_new_write = (cuts.cut_off & bit != 0) | (cost - first <= at.write_excess)
      at.write_start = if is_new_write { first } else { at.write_start }
      at.write_excess = if is_new_write { cost - first } else { at.write_excess }
      observer.begin(first, is_new_write)
      is_space = cuts.spaces & bit != 0
      if cuts.runs & bit == 0 {
        end = base + lasts.trailing_zeros() + 1
        at.cost = if is_space { cost + 1 } else { at.write_cost(end) }
        (at.end, at.same_cost_to, at.one_more_to) = (end, end, end + max_short_count)
        observer.finish(
          if is_space { first } else { at.write_start },
          end,
          if is_space { :space } else { :text },
        )
        (firsts, lasts) = (firsts ^ bit, lasts & (lasts -% 1))
      } else {
        run_end = bitmap.first_in(first + 1, to, i => ~facts.repeats[i])
        if run_end - oldest > max_count { return none }
        run_start = bitmap.after_last_in(at.end + 1, first + 1, i => ~facts.repeats[i]) - 1
        end = bitmap.after_last_in(first, run_end, i => stale[i])
        observer.note_run(at.paint_run(run_start, first, end, run_end, is_space))
        observer.finish(at.write_start, end, :run)
        later = ~bitmap.first_bits(min(end - base, word_size))
        (firsts, lasts) = (firsts & later, lasts & later)
      }
    }
  }

  if to - at.end > max_count { return none }
  at.cost_to(to)
}

inline fn Progress.cost_to(self, place: Int) -> Int {
  @cost + Int(place > @same_cost_to) + Int(place > @one_more_to)
}

inline fn Progress.write_cost(self, end: Int) -> Int {
  @write_excess + end + wire.header_size(end - @write_start)
}

// The run is start..run_end, and its stale cells are among first..end.
inline fn Progress.paint_run(
  edit self,
  start: Int,
  first: Int,
  end: Int,
  run_end: Int,
  is_space: Bool,
) -> Run {
  // These are the last places before the stale cells that cost as much as the run's start, and that
  // cost no more than a byte above that.
  start_cost = @cost_to(start)
  level_end = min(
    first,
    if start <= @same_cost_to {
      start
    } else if start <= @one_more_to {
      @one_more_to
    } else {
      first
    },
  )
  next_level_end = min(first, if start <= @same_cost_to { @one_more_to } else { first })

  // A fill has a short header if it ends by `short_end`.
  (short_cost, short_end) = (start_cost + 1 + Int(not is_space), level_end + max_short_count)
  (fill_cost, write_cost) = (short_cost + Int(end > short_end), @write_cost(end))
  cost = min(fill_cost, write_cost)
  short_reach = min(run_end, short_end)
  fill_reach = if cost > short_cost {
    run_end
  } else if cost == short_cost {
    short_reach
  } else {
    end
  }

  next_fill_reach = if cost >= short_cost { run_end } else { short_reach }

  // One cell further than `next_level_end` may be as cheap, by a write that's under way.
  short_limit = if is_space {
    max(next_level_end, short_end)
  } else if @write_cost(first + 1) == start_cost + 1 {
    first + 1
  } else {
    next_level_end
  }

  (@end, @cost, @same_cost_to) = (end, cost, max(end, fill_reach))
  @one_more_to = max(@same_cost_to + max_short_count, next_fill_reach)
  Run {
    start: u32(start),
    first_stale: u32(first),
    short_limit: u32(short_limit),
    same_cost_to: u32(@same_cost_to),
    one_more_to: u32(@one_more_to),
    fill: if is_space { :erase } else { :repeat },
    ends_with_write: (not is_space) & (write_cost <= fill_cost),
  }
}

// Divides some stale cells of a word into pieces. Text ends with the word, though its write may
// not.
inline fn cut(facts: Survey, stale: [u64], index: Size, left: u64) -> Cuts {
  (spaces, joined, repeats) = (facts.spaces[index], facts.joined[index], facts.repeats[index])
  in_run = repeats | (repeats >> 1) | (facts.repeats[index + 1] <<% 63)
  plain = left & ~spaces & ~in_run

  // Breaking off a write gains at a second correct cell or space, and at a third cell of any run.
  gains = (~left & ~(left <<% 1)) | (repeats & (spaces | (repeats <<% 1)))
  carries_on = joined & ~gains
  var follows_plain = plain, text = plain
  for _ in 0..3 { follows_plain |= (follows_plain <<% 1) & carries_on }
  for _ in 0..3 { text |= ((text & carries_on) >> 1) & follows_plain }

  (cells, inside) = (text | left, (text & (text <<% 1) & joined) | (left & (left <<% 1) & repeats))

  // A write is cut off if any cell since the last stale one isn't joined. Adding carries each such
  // cell's bit up to the next stale one.
  var earlier: u64 = 0
  if index > 0 {
    earlier = u64(~(facts.joined[index - 1] | stale[index - 1]) > stale[index - 1])
  }

  Cuts {
    firsts: cells & ~inside,
    lasts: cells & ~(inside >> 1),
    runs: in_run & ~text,
    spaces,
    cut_off: ~joined | (((~joined & ~left) | earlier) +% ~left),
  }
}

// Adds the steps of the best path to a place, from last to first.
inline fn Trail.trace_back(self, to: Size, edit reversed_steps: List<Step>) {
  var count: Size = reversed_steps.size
  reversed_steps.grow_by(3 * @pieces.size + 2 * @runs.size, 0)
  edit steps = reversed_steps[..]
  var place: Int = to, index = @pieces.size - 1, run_index = @runs.size
  while index > 0 {
    piece = @pieces[index]
    if piece.kind != :run {
      put_gap(edit steps, edit count, place - piece.end)
      steps[count] =
        path.step(if piece.kind == :space { :erase } else { :write }, piece.end - piece.start)
      (count, place, index) = (count + 1, piece.start, piece.previous)
      continue
    }

    // A write may have gone over some runs.
    run_index -= 1
    while @runs[run_index].first_stale >= piece.end { run_index -= 1 }
    run = @runs[run_index]
    (end, same_cost_to, one_more_to) = (Int(piece.end), Int(run.same_cost_to), Int(run.one_more_to))
    if place > one_more_to {
      jump = if place - max_short_count <= one_more_to { max_short_count } else { place - end }
      steps[count] = path.step(:jump_forward, jump)
      (count, place) = (count + 1, place - jump)
    }

    if place > same_cost_to and place - max_short_count <= same_cost_to {
      jump = min(place - end, max_short_count)
      steps[count] = path.step(:jump_forward, jump)
      (count, place) = (count + 1, place - jump)
    }

    var is_write = run.ends_with_write and place == end
    while place > run.first_stale and not is_write {
      is_short = place - max_short_count <= run.short_limit
      filled = if is_short { min(place - run.start, max_short_count) } else { place - run.start }
      steps[count] = path.step(run.fill, filled)
      (count, place) = (count + 1, place - filled)
      is_write = run.fill == :repeat and place > run.first_stale
    }

    index -= 1
    if is_write {
      steps[count] = path.step(:write, place - piece.start)
      (count, place, index) = (count + 1, piece.start, piece.previous)
    }
  }

  put_gap(edit steps, edit count, place - @pieces[0].end)
  reversed_steps.truncate(count)
}

// Two short jumps are chosen over a long one. A step is stored even if it isn't needed, to save a
// branch.
inline fn put_gap(edit steps: [Step], edit count: Size, gap: Int) {
  is_two = (gap > max_short_count) & (gap <= 2 * max_short_count)
  steps[count] = path.step(:jump_forward, max_short_count)
  count += Int(is_two)
  steps[count] = path.step(:jump_forward, max(gap - max_short_count * Int(is_two), 1))
  count += Int(gap > 0)
}
