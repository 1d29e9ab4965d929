// Why taking a shortcut is the same as obeying its one or two orders.

part of shortcuts

spec fn Shortcuts.entry(self, i: Int) -> Shortcut {
  require 0 <= i < table_size

  Shortcut {
    size: @sizes[i],
    moved: @moved[i],
    painted: @painted[i],
    written: @written[i],
    fill: @fills[i],
    attribute: @attributes[i],
  }
}

spec fn byte_at(stream: [u8], at: Int) -> u8 { stream.get(at) else 0 }

spec fn shortcut_at(stream: [u8], at: Int) -> Shortcut {
  opaque
  shortcut(
    byte_at(stream, at),
    byte_at(stream, at + 1),
    byte_at(stream, at + 2),
    byte_at(stream, at + 3),
    byte_at(stream, at + 4),
  )
}

spec fn Shortcut.fits(self, stream: [u8], now: Effect) -> Bool {
  @size > 0
    and @written <= now.offset + @size <= stream.size
    and 0 <= now.cursor + @moved <= now.cells.size
    and now.cursor + @painted <= now.cells.size
}

// What `follow` does with a shortcut.
spec fn Shortcut.effect(self, stream: [u8], now: Effect) -> Effect {
  require @fits(stream, now), @written == 0 or @written == @painted

  offset = now.offset + @size
  attribute = if @attribute == same_attribute { now.attribute } else { @attribute }
  text = if @written > 0 {
    stream[offset - @written..offset]
  } else {
    repeated_byte(@fill, @painted)
  }

  sources = text.map(character => Source.painted(character, attribute))
  cells = now.cells[..now.cursor] + sources + now.cells[now.cursor + @painted..]
  Effect { ..now, cells, cursor: now.cursor + @moved, attribute, offset }
}

proof fn shortcut_is_right(stream: [u8], now: Effect, taken: Shortcut) {
  require taken == shortcut_at(stream, now.offset), taken.fits(stream, now)
  claim taken.written == 0 or taken.written == taken.painted
  claim taken.effect(stream, now).obey_rest(stream) == now.obey_rest(stream)
}
