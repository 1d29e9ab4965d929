// What the fallback's orders do, and how its loops follow the sum in promises.stet.

part of fallback

spec fn Writer.is_obeyed(self, shape: Screen) -> Bool {
  effect.at_start(shape).obey_rest(@stream) == :obeyed(@so_far)
    and @so_far.offset == @stream.size
    and @so_far.cursor == @cursor
    and @so_far.attribute == @attribute
    and not @so_far.has_block
    and @so_far.cells.size == shape.characters.size
}

// Whether the untyped cells before `end` are right, and no typed one has been touched.
spec fn Writer.has_painted(self, wanted: Screen, typed: [Bool], end: Int) -> Bool {
  @is_obeyed(wanted) and every cell, source in @so_far.cells {
    if typed.get(cell) == true {
      source is :untouched
    } else {
      cell >= end or promises.is_painted_as(source, cell, wanted)
    }
  }
}

// The fallback has no use for the other orders.
spec fn meaning(order: Order, now: Effect) -> Outcome {
  match order {
    :jump_forward(count) => now.jump(count, now.offset + promises.header_size(count))
    :jump_back(count) => now.jump(-count, now.offset + promises.header_size(count))
    :erase(count) => now.paint(repeated_byte(' ', count), now.offset + promises.header_size(count))
    :write(text) if 1 <= text.size <= max_count =>
      now.paint(text, now.offset + promises.header_size(text.size) + text.size)
    :set_attribute(attribute) =>
      :obeyed(Effect { ..now, attribute, offset: now.offset + promises.header_size(attribute + 1) })
    :leave_cursor => :obeyed(Effect { ..now, leaves_cursor: true, offset: now.offset + 2 })
    else => :off_screen(now.offset)
  }
}

proof fn reads_back(earlier: [u8], order: Order, stream: [u8], now: Effect) {
  require now.offset == earlier.size, stream == earlier + wire.bytes_for(order)
  require meaning(order, now) is :obeyed(_)
  claim now.offset < stream.size and now.obey_next(stream) == meaning(order, now)
  claim meaning(order, now) is :obeyed(next) and next.offset == stream.size
}

// Adding to a stream doesn't change what its first orders do.
proof fn more_is_obeyed_later(stream: [u8], longer: [u8], from: Effect, to: Effect) {
  require stream.is_prefix_of(longer), from.obey_rest(stream) == :obeyed(to)
  decreases stream.size - from.offset
  claim from.obey_rest(longer) == to.obey_rest(longer)

  if from.offset < stream.size and from.obey_next(stream) is :obeyed(next) {
    more_is_obeyed_later(stream, longer, next, to)
  }
}

proof fn clearing_skips(
  wanted: Screen,
  typed: [Bool],
  leave_cursor: Bool,
  from: Int,
  to: Int,
  cursor: Int,
) {
  require 0 <= from <= to <= typed.size, every cell in from..to { typed[cell] }
  decreases to - from
  claim size_from_clearing(wanted, typed, leave_cursor, from, cursor)
    == size_from_clearing(wanted, typed, leave_cursor, to, cursor)

  if from < to {
    clearing_skips(wanted, typed, leave_cursor, from + 1, to, cursor)
  }
}

proof fn writing_skips(
  wanted: Screen,
  typed: [Bool],
  leave_cursor: Bool,
  from: Int,
  to: Int,
  cursor: Int,
  attribute: u8,
) {
  require 0 <= from <= to <= typed.size, every cell in from..to { typed[cell] }
  decreases to - from
  claim size_from_writing(wanted, typed, leave_cursor, from, cursor, attribute)
    == size_from_writing(wanted, typed, leave_cursor, to, cursor, attribute)

  if from < to {
    writing_skips(wanted, typed, leave_cursor, from + 1, to, cursor, attribute)
  }
}

proof fn stretch_ends(attributes: [u8], typed: [Bool], start: Int, from: Int, end: Int) {
  require 0 <= start < from <= end <= min(start + max_count, typed.size)
  require every cell in from..end {
    not typed[cell] and attributes.get(cell) == attributes.get(start)
  }

  require end == min(start + max_count, typed.size)
    or typed[end]
    or attributes.get(end) != attributes.get(start)
  decreases end - from
  claim promises.stretch_end(attributes, typed, start, from) == end

  if from < end { stretch_ends(attributes, typed, start, from + 1, end) }
}

// A full repaint takes at least a byte for each untyped cell.
proof fn clearing_takes(wanted: Screen, typed: [Bool], leave_cursor: Bool, cell: Int, cursor: Int) {
  decreases typed.size - cell
  claim size_from_clearing(wanted, typed, leave_cursor, cell, cursor)
    >= typed.count(is_typed => not is_typed)

  if typed.get(cell) is some(is_typed) {
    end = if is_typed { cell + 1 } else { promises.stretch_end([], typed, cell, cell + 1) }
    clearing_takes(wanted, typed, leave_cursor, end, if is_typed { cursor } else { end })
  } else {
    writing_takes(wanted, typed, leave_cursor, 0, cursor, 0)
  }
}

proof fn writing_takes(
  wanted: Screen,
  typed: [Bool],
  leave_cursor: Bool,
  cell: Int,
  cursor: Int,
  attribute: u8,
) {
  require 0 <= cell <= typed.size
  decreases typed.size - cell
  claim size_from_writing(wanted, typed, leave_cursor, cell, cursor, attribute)
    >= typed[cell..].count(is_typed => not is_typed)

  if typed.get(cell) == true {
    writing_takes(wanted, typed, leave_cursor, cell + 1, cursor, attribute)
  } else if cell < typed.size {
    end = promises.stretch_end(wanted.attributes, typed, cell, cell + 1)
    writing_takes(wanted, typed, leave_cursor, end, end, wanted.attributes.get(cell) else 0)
  }
}
