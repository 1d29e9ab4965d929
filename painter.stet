// Turns a plan for an update into its stream.

import ./bitmap
import ./copies { RowCopy }
import ./doubt { GaveUp }
import ./frontier { SlowSearch }
import ./hops { Hops }
import ./pieces { Pieces, Stretch }
import ./route { Route }
import ./screen { Extent, Screen, max_cell_count }
import ./survey { Survey }
import ./wire { max_count }

// The orders that clear the screen or copy blocks, if any, and where they leave the cursor.
pub data Opening { orders: List<u8> = [], cursor: Size = 0 }

// The stale cells are what's left to paint, after the opening and the copies.
//
// If no stretch may be longer than max_count, the quick search can always write the plan. But each
// cut can cost a byte or two.
pub data Plan {
  opening: read Opening,
  copies: [RowCopy],
  stale: [u64],
  longest_stretch: Extent = max_cell_count,
}

pub spec fn Plan.fits(self, facts: Survey) -> Bool {
  @stale.size == facts.typed.size
    and @opening.cursor <= facts.cell_count
    and every row_copy in @copies { row_copy.row < facts.row_has_typing.size }
}

// A stream whose size is known, though it may not have been written out yet.
pub type Draft = routed(Route, Hops) | written(List<u8>)

// Blanks every cell that isn't being typed in.
pub fn clear(facts: Survey) -> Opening {
  claim result.cursor <= facts.cell_count

  cell_count = facts.cell_count
  var opening = Opening {}, start = bitmap.first_in(0, cell_count, i => ~facts.typed[i])
  while start < cell_count {
    invariant opening.cursor <= cell_count
    invariant start == cell_count or not bitmap.is_set(facts.typed[start / bitmap.word_size], start)
    decreases cell_count - start

    end = bitmap.first_in(start, min(start + max_count, cell_count), i => facts.typed[i])
    put_jump(edit opening.orders, opening.cursor, start)
    wire.put(edit opening.orders, :erase(end - start))
    opening.cursor = end
    start = bitmap.first_in(end, cell_count, i => ~facts.typed[i])
  }

  opening
}

// Returns none if there's a limit, and the plan takes that many bytes or more.
//
// Both searches find the same orders. The first is much quicker, but can't write every plan. It can
// still rule one out. The second's stream is written at once, as that's far smaller than its
// frontiers.
pub fn Plan.draft(self, wanted: Screen, facts: Survey, limit: Int?) -> Draft? fails GaveUp {
  require wanted.cell_count() == facts.cell_count, wanted.columns == facts.columns
  proved require @fits(facts)
  claim if succeeds and limit is none { result is not none }

  (stretches, hops) = @divide(wanted, facts)
  if wanted.cell_count() <= pieces.max_cells {
    found = Route.find(Pieces.new(wanted.cells(), facts, @stale, stretches))
    if reaches(found.size + hops.size(), limit) { return none }
    if found.can_be_written { return :routed(found, hops) }
  }

  search = SlowSearch.new(wanted.cells(), facts, @stale, stretches)
  if reaches(search.size + hops.size(), limit) { return none }
  :written(search.write(wanted.cells(), facts, hops))
}

inline fn reaches(size: Int, limit: Int?) -> Bool { limit is some(bytes) and size >= bytes }

pub fn Draft.size(self) -> Int {
  match self {
    :routed(found, hops) => found.size + hops.size()
    :written(stream) => stream.size
  }
}

pub fn Draft.stream(take self, wanted: Screen) -> List<u8> fails GaveUp {
  match take self {
    :routed(found, hops) => found.write(wanted.characters, hops)
    :written(stream) => stream
  }
}

// A stretch has the stale cells between one copy and the next. That includes the row that has just
// been copied, to repair it. If that would be too long, it's cut into several.
simd fn Plan.divide(self, wanted: Screen, facts: Survey) -> (List<Stretch>, Hops) {
  require wanted.cell_count() == facts.cell_count, wanted.columns == facts.columns
  require @stale.size == facts.typed.size
  proved require @fits(facts)
  claim result.0.all(stretch => stretch.to <= facts.cell_count)
  claim result.1.count() == result.0.size + 1

  var stretches = List<Stretch>(), orders = List<u8>(), ends = List<Size>()
  stretches.reserve_exact(@copies.size + 1)
  ends.reserve_exact(@copies.size + 2)
  orders.reserve_exact(@opening.orders.size + 6 * @copies.size + 8)
  orders.extend(@opening.orders)
  size = wanted.cell_count()
  var cursor = @opening.cursor, first = bitmap.first_in(0, size, i => @stale[i])
  for index in 0..=@copies.size {
    invariant stretches.all(stretch => stretch.to <= size) and ends.size == stretches.size
    invariant ends.is_sorted() and ends.all(end => end <= orders.size)
    invariant first == size
      or (first < size and bitmap.is_set(@stale[first / bitmap.word_size], first))

    is_last = index == @copies.size
    end = if is_last { size } else { @copies[index].row * wanted.columns }
    prove end <= size
    goal: Size? = if is_last { facts.cursor } else { end }
    while first < end {
      invariant stretches.all(stretch => stretch.to <= size) and ends.size == stretches.size
      invariant ends.is_sorted() and ends.all(hop_end => hop_end <= orders.size)
      invariant first == size
        or (first < size and bitmap.is_set(@stale[first / bitmap.word_size], first))
      decreases size - first

      from = if first - cursor < @longest_stretch { min(cursor, first) } else { first }
      cut = min(from + @longest_stretch, end)
      after_last = @after_last_stale(first, cut)
      stretch = Stretch {
        from,
        to: if cut == end { max(after_last, goal else after_last) } else { after_last },
        last_stale: after_last - 1,
      }

      put_jump(edit orders, cursor, stretch.from)
      ends.push(orders.size)
      stretches.push(stretch)
      (cursor, first) = (stretch.to, bitmap.first_in(cut, size, i => @stale[i]))
    }

    if goal is some(place) {
      put_jump(edit orders, cursor, place)
    } else {
      wire.put(edit orders, :leave_cursor)
    }

    if not is_last {
      order = @copies[index].order
      wire.put_header(edit orders, order.opcode, order.operand)
      cursor = end + wanted.columns
    }
  }

  ends.push(orders.size)
  (stretches, Hops.new(orders, ends))
}

inline fn Plan.after_last_stale(self, first: Size, end: Size) -> Size {
  require first < end, end / bitmap.word_size < @stale.size
  proved require bitmap.is_set(@stale[first / bitmap.word_size], first)
  claim first < result <= end

  bitmap.after_last_in(first, end, i => @stale[i])
}

inline fn put_jump(edit stream: List<u8>, from: Size, to: Size) {
  claim stream.size >= old stream.size

  opcode = if from < to { wire.Opcode.jump_forward } else { wire.Opcode.jump_back }
  var distance = (to - from).abs()
  while distance > 0 {
    count = min(distance, max_count)
    wire.put_header(edit stream, opcode, count - 1)
    distance -= count
  }
}
