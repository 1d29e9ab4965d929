// Finds the same orders as frontier.stet, many times faster, if none of them would reach max_count.
//
// Between two pieces the cost rises by at most two, so a few numbers say all that matters about the
// way to a piece's end. They depend on those of the piece before, but seldom through more than a
// few. So a vector of pieces starts from a guess, and each is worked out again from its neighbor
// until nothing changes. Tracing the best path back works the same way.
//
// A write that covers many pieces would take a pass for each. So if a vector is slow to settle, its
// writes are followed a lane at a time, to make a better guess.

import masks
import cpu/simd512
import ./bitmap { word_size }
import ./doubt { GaveUp }
import ./hops { Hops }
import ./pieces {
  Cell, Group, Lanes, Piece, Pieces, Place, attribute_of, character_of, lane_count, lanes,
  max_cells,
}
import ./wire { header_of, max_count }
import ./survey

const short: i16 = wire.max_short_count
const max_short_operand: u16 = wire.max_short_count - 1
const max_slack: i16 = 2

// A place that may be a few short orders past the end of the screen.
type Reach = i16 where 0 <= it <= max_cells + 2 * short
type Slack = i16 where 0 <= it <= max_slack

// What's known once a piece has been painted.
data Progress {
  // The last places that take no more bytes to reach than its end, and one more. The rest take two.
  same_cost_to: Place,
  one_more_to: Reach,

  // The best start of a write, and the bytes that going on with it saves over starting one here.
  write_start: Place,
  slack: Slack,
}

data GroupProgress {
  same_cost_to: Lanes<Place>,
  one_more_to: Lanes<Reach>,
  write_starts: Lanes<Place>,
  slacks: Lanes<Slack>,
}

// The best write that ends where a piece does. Like a fill's, its cost counts from the end of the
// piece before.
data Write {
  start: Place,
  header_size: i16,
  cost: i16,

  // What's added to the slack on the way to the piece, and what's then left. With none left, the
  // write starts at the piece.
  slack_to: i16,
  slack: i16,
}

// The best erase or repeat that paints a piece. One that ends by `short_end` has a short header,
// and takes `short_cost`. Any other takes a byte more.
data Fill { cost: i16, short_cost: i16, short_end: i16 }

// How a piece is best painted.
data Choice {
  progress: Progress,
  added_cost: i16,
  // A fill that begins up to here does as well with a short header as a long one.
  short_limit: Reach,
  ends_with_write: Bool,
  span: i16,  // No order that was considered covers more cells.

  // What's added to a write's slack on the way to the piece, and then on the way across it.
  slack_to: i16,
  slack_across: i16,
}

// The parts of each lane's Choice, once they all agree with their neighbors.
data Settled {
  progress: GroupProgress,
  costs: Lanes<i16>,
  short_limits: Lanes<Reach>,
  ends_with_write: Lanes<u16>,
  spans: Lanes<i16>,
}

data GroupChoice {
  progress: GroupProgress,
  short_limits: Lanes<Reach>,
  ends_with_write: Lanes<u16>,
  sets_attribute: Lanes<u16>,
  exits: Lanes<Place>,  // Where the next piece's first order begins, once the path is traced.
}

// The orders that paint a piece and go on to the next, in turn. A count of 0 means there's none.
data Orders {
  start: i16,
  count: i16,
  is_write: Bool,
  second_fill: i16,
  near_jump: i16,
  far_jump: i16,
}

// The size is in bytes, and leaves out the hops. It supposes that an order can have any count. So
// if one might reach max_count, the route can't be written, and its size is only a lower bound.
pub type Route {
  pub readonly size: Size,
  pub readonly can_be_written: Bool,
  pieces: Pieces,
  choices: List<GroupChoice>,
} where choices.size == pieces.groups.size

inline fn GroupProgress.lane(self, k: masks.Lane32) -> Progress {
  Progress {
    same_cost_to: @same_cost_to[k],
    one_more_to: @one_more_to[k],
    write_start: @write_starts[k],
    slack: @slacks[k],
  }
}

// Returns what each lane's predecessor has, given the group before.
inline fn earlier<T: Plain + Copy>(values: Lanes<T>, previous: Lanes<T>) -> Lanes<T> {
  lanes(k => if k == 0 { previous[lane_count - 1] } else { values[k - 1] })
}

inline fn later<T: Plain + Copy>(values: Lanes<T>, next: Lanes<T>) -> Lanes<T> {
  lanes(k => if k == lane_count - 1 { next[0] } else { values[k + 1] })
}

pub simd fn Route.find(take found: Pieces) -> Route fails GaveUp {
  // The loop that goes a lane at a time would otherwise leave this with no version for AVX-512.
  simd512.enable()
  var choices = List<GroupChoice>(), size: Size = 0, can_be_written = true
  choices.reserve_exact(found.groups.size)
  var last_ends: Lanes<Place> = [0; lane_count], last_cells: Lanes<Cell> = [0; lane_count]
  var last = GroupProgress {
    same_cost_to: last_ends,
    one_more_to: [0; lane_count],
    write_starts: last_ends,
    slacks: [0; lane_count],
  }

  for group in found.groups {
    settled = settle(group, last, last_ends)
    if masks.bitmask_x32(k => settled.spans[k] > max_count) != 0 { can_be_written = false }
    sets_attribute = attribute_changes(group, last_cells)
    size = Size.of(size + group_size(group, settled.costs, sets_attribute)) else fail GaveUp {}
    choices.push(GroupChoice {
      progress: settled.progress,
      short_limits: settled.short_limits,
      ends_with_write: settled.ends_with_write,
      sets_attribute,
      exits: [0; lane_count],
    })

    (last, last_ends, last_cells) = (settled.progress, group.ends, group.cells)
  }

  Route { size, can_be_written, pieces: found, choices }
}

// Returns 1 for each piece that has to set the attribute, given the cells of the group before.
inline fn attribute_changes(group: Group, last_cells: Lanes<Cell>) -> Lanes<u16> {
  cells_before = earlier(group.cells, last_cells)
  lanes(k => {
    is_new = attribute_of(group.cells[k]) != attribute_of(cells_before[k])
    u16(group.piece(k).has(pieces.stale_flag) & is_new)
  })
}

// Returns the bytes of a group's orders. The costs leave out those that set attributes, which are
// the same on every path.
inline fn group_size(group: Group, costs: Lanes<i16>, sets_attribute: Lanes<u16>) -> i32 {
  var size: i32 = 0
  for k in 0..lane_count {
    has_long_header = attribute_of(group.cells[k]) > max_short_operand
    size += i32(costs[k])
      + i32(if has_long_header { sets_attribute[k] * 2 } else { sets_attribute[k] })
  }

  size
}

// Nearly every group settles within this many passes. Following its writes is slower than a pass,
// so that's only done once in this many. It only changes the guess, and never the answer.
const usual_passes = 8

// Chooses how to paint each piece of a group, given the progress and the ends of the group before.
inline fn settle(group: Group, last: GroupProgress, last_ends: Lanes<Place>) -> Settled {
  ends_before = earlier(group.ends, last_ends)
  var guess = GroupProgress {
    same_cost_to: group.run_ends,
    one_more_to: lanes(k => group.run_ends[k] + short),
    write_starts: group.firsts,
    slacks: [0; lane_count],
  }

  var short_limits: Lanes<Reach> = [0; lane_count], ends_with_write: Lanes<u16> = [0; lane_count]
  var costs: Lanes<i16> = [0; lane_count], spans: Lanes<i16> = [0; lane_count]

  // If one write covered the second half of the group before, it's likely to go on through this
  // one. So its writes are followed after the first pass, without waiting to see that it's slow.
  is_in_long_write = last.write_starts[lane_count - 1] < last_ends[lane_count / 2]
  first_slow_pass = if is_in_long_write { 0 } else { usual_passes - 1 }

  // Each pass settles at least one more lane.
  for pass in 0..lane_count {
    before = GroupProgress {
      same_cost_to: earlier(guess.same_cost_to, last.same_cost_to),
      one_more_to: earlier(guess.one_more_to, last.one_more_to),
      write_starts: earlier(guess.write_starts, last.write_starts),
      slacks: earlier(guess.slacks, last.slacks),
    }

    var changes: Lanes<i16> = [0; lane_count]
    for k in 0..lane_count {
      choice = choose(group.piece(k), ends_before[k], before.lane(k))
      next = choice.progress
      changes[k] = (next.same_cost_to ^ guess.same_cost_to[k])
        | (next.one_more_to ^ guess.one_more_to[k])
        | (next.write_start ^ guess.write_starts[k])
        | (next.slack ^ guess.slacks[k])
      (guess.same_cost_to[k], guess.one_more_to[k]) = (next.same_cost_to, next.one_more_to)
      (guess.write_starts[k], guess.slacks[k]) = (next.write_start, next.slack)
      (short_limits[k], ends_with_write[k]) = (choice.short_limit, u16(choice.ends_with_write))
      (costs[k], spans[k]) = (choice.added_cost, choice.span)
    }

    if masks.bitmask_x32(k => changes[k] != 0) == 0 { break }
    if pass % usual_passes == first_slow_pass { guess.follow_writes(group, ends_before, before) }
  }

  Settled { progress: guess, costs, short_limits, ends_with_write, spans }
}

// Works out each lane's write from its neighbor's, supposing that the rest of `before` is right.
inline fn GroupProgress.follow_writes(
  edit self,
  group: Group,
  ends_before: Lanes<Place>,
  before: GroupProgress,
) {
  var to: Lanes<i16> = [0; lane_count], across: Lanes<i16> = [0; lane_count]
  for k in 0..lane_count {
    choice = choose(group.piece(k), ends_before[k], before.lane(k))
    (to[k], across[k]) = (choice.slack_to, choice.slack_across)
  }

  // Lanes that are stored one at a time can't stay in registers, so these are copied at the end.
  var slacks: Lanes<Slack> = [0; lane_count], starts: Lanes<Place> = [0; lane_count]
  var slack = Int(before.slacks[0]), start = Int(before.write_starts[0])
  for k in 0..lane_count {
    first = Int(group.firsts[k])
    slack = max(slack + to[k], 0)
    start = if slack == 0 { first } else { start }
    slack = min(max(slack + across[k], 0), 1 + Int(group.ends[k] - start > short))
    (slacks[k], starts[k]) = (Slack(slack), Place(start))
  }

  (@slacks, @write_starts) = (slacks, starts)
}

// Returns the bytes that it takes to go on from a piece's end to a place, by a jump or a longer
// fill.
inline fn Progress.cost_to(self, place: Place) -> i16 {
  i16(place > @same_cost_to) + i16(place > @one_more_to)
}

inline fn weigh_write(piece: Piece, end_before: Place, before: Progress) -> Write {
  Piece { first, end, .. } = piece
  first_cost = before.cost_to(first)

  // A write that goes on saves the jump to the piece, but has to send the cells in between.
  slack_to = if piece.has(pieces.cut_off_flag) {
    -max_slack
  } else {
    first_cost - (first - end_before)
  }

  slack = max(before.slack + slack_to, 0)
  start = if slack == 0 { first } else { before.write_start }
  header_size = 1 + i16(end - start > short)
  cost = first_cost + (end - first) + header_size - slack
  Write { start, header_size, cost, slack_to, slack }
}

inline fn weigh_fill(piece: Piece, before: Progress) -> Fill {
  start_cost = before.cost_to(piece.run_start)

  // This is the last place up to the piece that costs as much to reach as its run's start.
  latest_start = if start_cost == 0 {
    piece.run_start
  } else if start_cost == 1 {
    min(piece.first, before.one_more_to)
  } else {
    piece.first
  }

  (short_cost, short_end) = (start_cost + 1 + i16(not piece.is_space()), latest_start + short)
  Fill { cost: short_cost + i16(piece.end > short_end), short_cost, short_end }
}

// Returns how far the cursor can get for the cost of a piece, and for one byte more. A fill may go
// on to the end of the run, and a short jump may follow it.
inline fn Fill.reach(self, piece: Piece, cost: i16) -> (Place, Reach) {
  Piece { end, run_end, .. } = piece
  short_reach = min(run_end, @short_end)
  fill_reach = if cost > @short_cost {
    run_end
  } else if cost == @short_cost {
    short_reach
  } else {
    end
  }

  same_cost_to = max(end, fill_reach)
  (same_cost_to, max(same_cost_to + short, if cost >= @short_cost { run_end } else { short_reach }))
}

// Returns a Choice's `short_limit`.
inline fn Fill.short_limit(self, piece: Piece, before: Progress, write: Write) -> Reach {
  (first, start_cost) = (piece.first, before.cost_to(piece.run_start))

  // This is the last place up to the piece that costs at most a byte more than its run's start.
  next_level_end = if start_cost == 0 { min(first, before.one_more_to) } else { first }

  // A write that's under way may reach one cell past that as cheaply.
  is_next_as_cheap =
    before.cost_to(first) + 1 + i16(first - write.start >= short) - write.slack == start_cost
  if piece.is_space() {
    max(next_level_end, @short_end)
  } else if is_next_as_cheap {
    first + 1
  } else {
    next_level_end
  }
}

// Chooses between a write and a fill. Only a write can paint text, and a hop paints nothing.
inline fn choose(piece: Piece, end_before: Place, before: Progress) -> Choice {
  Piece { first, end, run_end, .. } = piece
  (is_stale, is_text) = (piece.has(pieces.stale_flag), piece.has(pieces.text_flag))
  (write, fill) = (weigh_write(piece, end_before, before), weigh_fill(piece, before))
  saving = if is_text { 0 } else { max(write.cost - fill.cost, 0) }
  cost = write.cost - saving
  (same_cost_to, one_more_to) = fill.reach(piece, cost)
  Choice {
    progress: Progress {
      same_cost_to,
      one_more_to,
      write_start: write.start,
      slack: if is_stale { max(write.header_size - saving, 0) } else { 0 },
    },
    added_cost: if is_stale { cost } else { before.cost_to(first) },
    short_limit: fill.short_limit(piece, before, write),
    ends_with_write: is_text
      | (not is_stale)
      | ((not piece.is_space()) & (write.cost <= fill.cost)),
    span: (if is_stale { run_end } else { first })
      - (if write.slack == 0 { end_before } else { write.start }),
    slack_to: write.slack_to,
    slack_across: if not is_stale {
      -max_slack
    } else if is_text {
      max_slack
    } else {
      fill.cost - before.cost_to(first) - (end - first)
    },
  }
}

// Returns the orders of the best path to `exit`, back to where the piece's first one begins. A
// write that goes over the whole piece belongs to a later one.
inline fn GroupChoice.orders(self, piece: Piece, k: masks.Lane32, exit: Place) -> Orders {
  Progress { same_cost_to, one_more_to, write_start, .. } = @progress.lane(k)
  far_jump = if exit <= one_more_to {
    0
  } else if exit - short <= one_more_to {
    short
  } else {
    exit - piece.end
  }

  near = exit - far_jump
  near_jump = if (near > same_cost_to) & (near - short <= same_cost_to) {
    min(near - piece.end, short)
  } else {
    0
  }

  painted = near - near_jump
  is_all_written = (@ends_with_write[k] != 0) & (painted == piece.end)
  whole = painted - piece.run_start
  fill = if is_all_written {
    0
  } else if painted - short <= @short_limits[k] {
    min(whole, short)
  } else {
    whole
  }

  // If the last fill leaves stale cells before it, an erase or a write paints those.
  rest = painted - fill
  has_rest = is_all_written | (rest > piece.first)
  is_write = has_rest & (is_all_written | (not piece.is_space()))
  start = if is_write {
    write_start
  } else if has_rest {
    max(rest - short, piece.run_start)
  } else {
    rest
  }

  is_stale = piece.has(pieces.stale_flag)
  is_covered = is_stale & (exit <= piece.first)
  is_painted = is_stale & (not is_covered)
  Orders {
    start: if is_covered { exit } else { start },
    count: if not is_painted { 0 } else if has_rest { rest - start } else { fill },
    is_write,
    second_fill: if is_painted & has_rest { fill } else { 0 },
    near_jump,
    far_jump,
  }
}

simd fn Route.trace_back(edit self) {
  var next_starts: Lanes<Place> = [0; lane_count]
  for index in reverse 0..@choices.size {
    group = @pieces.groups[index]
    edit chosen = @choices[index]
    var starts = lanes(k => if chosen.ends_with_write[k] != 0 {
      chosen.progress.write_starts[k]
    } else {
      group.run_starts[k]
    })

    for _ in 0..lane_count {
      exits = later(starts, next_starts)
      revised: Lanes<Place> = lanes(k => chosen.orders(group.piece(k), k, exits[k]).start)
      is_settled = masks.bitmask_x32(k => revised[k] != starts[k]) == 0
      starts = revised
      if is_settled { break }
    }

    chosen.exits = later(starts, next_starts)
    next_starts = starts
  }
}

// Up to two bytes, and then up to four. The first is the lowest.
data Pair { bits: u16, size: u16 } where size <= 2
data Quad { bits: u32, size: QuadSize }

type QuadSize = u16 where it <= 4

inline fn Pair.then(self, more: Pair) -> Quad {
  Quad { bits: u32(@bits) | (u32(more.bits) << (@size * 8)), size: @size + more.size }
}

// Returns an order's header, given the one for an operand of 0, or nothing if its count is 0.
inline fn header(base: u16, count: i16) -> Pair {
  operand = u16(max(count, 1) - 1)
  long = base | wire.long_flag | (operand >> 8) | ((operand & 255) << 8)
  bits = if count <= 0 { 0 } else if count <= short { base | operand } else { long }
  Pair { bits, size: u16(count > 0) + u16(count > short) }
}

// Each piece's bytes are a head, some of the screen's characters, and a tail.
data GroupBytes {
  heads: Lanes<u32> = [0; lane_count],
  head_sizes: Lanes<QuadSize> = [0; lane_count],
  text_starts: Lanes<i16> = [0; lane_count],
  text_sizes: Lanes<i16> = [0; lane_count],
  tails: Lanes<u32> = [0; lane_count],
  tail_sizes: Lanes<QuadSize> = [0; lane_count],
}

const hop_size: i16 = -1

simd fn GroupBytes.spell(edit self, group: Group, chosen: GroupChoice) {
  for k in 0..lane_count {
    piece = group.piece(k)
    orders = chosen.orders(piece, k, chosen.exits[k])
    fill: u16 = if piece.is_space() { header_of(:erase) } else { header_of(:repeat) }
    attribute = header(
      header_of(:set_attribute),
      if chosen.sets_attribute[k] != 0 { i16(attribute_of(piece.cell)) + 1 } else { 0 },
    )
    head =
      attribute.then(header(if orders.is_write { header_of(:write) } else { fill }, orders.count))

    // A second fill, or a second jump, always has the longest count for a short header.
    character = if piece.is_space() { 0 } else { character_of(piece.cell) << 8 }
    second_fill = Pair {
      bits: if orders.second_fill == 0 { 0 } else { fill | max_short_operand | character },
      size: if orders.second_fill == 0 { 0 } else if piece.is_space() { 1 } else { 2 },
    }

    is_two = (orders.near_jump > 0) & (orders.far_jump > 0)
    jump = header(
      header_of(:jump_forward),
      if orders.near_jump > 0 { orders.near_jump } else { orders.far_jump },
    )
    tail = second_fill.then(Pair {
      bits: if is_two { jump.bits | (max_short_operand << 8) } else { jump.bits },
      size: if is_two { 2 } else { jump.size },
    })

    text_size = if orders.is_write {
      orders.count
    } else {
      i16((orders.count > 0) & (not piece.is_space()))
    }

    (@heads[k], @head_sizes[k], @tails[k], @tail_sizes[k]) =
      (head.bits, head.size, tail.bits, tail.size)
    @text_starts[k] = orders.start
    @text_sizes[k] = if piece.has(pieces.stale_flag) { text_size } else { hop_size }
  }
}

// Stores the bytes of pieces from lane `first` on, until one is a hop, has no room or has a text
// that isn't part of a whole vector. Returns that lane, and the stream's new size. Each part is
// stored whole, and the next overwrites what it didn't need.
simd fn GroupBytes.store(
  self,
  first: Size,
  characters: [u8],
  edit stream: [u8],
  size: Size,
) -> (Size, Size) {
  claim result.0 >= min(first, lane_count)

  var end = size
  for k in first..lane_count {
    (start, count) = (Int(@text_starts[k]), Int(@text_sizes[k]))
    if count < 0
        or count > word_size
        or start < 0
        or start + word_size > characters.size
        or end + spare_bytes > stream.size {
      return (k, end)
    }

    edit room = stream[end..end + spare_bytes]
    (text_at, tail_at) = (Int(@head_sizes[k]), Int(@head_sizes[k]) + count)
    room.store_le32(0, @heads[k])
    room[text_at..text_at + word_size].copy_from(survey.load(characters, start))
    room.store_le32(tail_at, @tails[k])
    end += tail_at + @tail_sizes[k]
  }

  (lane_count, end)
}

const spare_bytes = 4 + word_size + 4

// Returns the stream.
pub fn Route.write(take self, characters: [u8], hops: Hops) -> List<u8> fails GaveUp {
  var route = self
  route.trace_back()
  var stream = List.filled(route.size + hops.size() + spare_bytes, u8(0)), bytes = GroupBytes {}
  var end: Size = 0, hop: Size = 0
  for index, chosen in route.choices {
    bytes.spell(route.pieces.groups[index], chosen)
    var k: Size = 0
    while hop < hops.count() {
      decreases lane_count - k

      (k, end) = bytes.store(k, characters, edit stream, end)
      if k >= lane_count { break }
      (start, count) = (Int(bytes.text_starts[k]), Int(bytes.text_sizes[k]))
      text = if count == hop_size {
        hops.orders_of(hop)
      } else {
        characters.slice(start, start + count) else fail GaveUp {}
      }

      if count == hop_size { hop += 1 }
      if end + 4 + text.size + 4 > stream.size { fail GaveUp {} }
      stream.store_le32(end, bytes.heads[k])
      end += bytes.head_sizes[k]
      stream[end..end + text.size].copy_from(text)
      stream.store_le32(end + text.size, bytes.tails[k])
      (k, end) = (k + 1, end + text.size + bytes.tail_sizes[k])
    }
  }

  stream.truncate(end)
  stream
}
