// Divides a plan's stale cells into pieces, each of which can be painted in only a few ways:
//
// - Text that only a write can paint. It may have holes of up to three cells, such as a space, a
//   double letter or a cell that's already right, where breaking off the write would gain nothing.
// - A run of like cells, from the first that's stale to the last. An erase or a repeat may begin
//   before that and end after it, and so do the work of a jump. A lone space is a run too.
// - A hop, which stands for the jumps and copies between one stretch and the next. There's also one
//   before the first stretch, and one after the last.
//
// Bitmaps first cut the cells into segments: a text, or a part of a run that's all stale or all
// correct. Packing those into lists puts each one's neighbors next to it, however long they are.

import masks
import ./bitmap { Band, band, band_at, band_size, following, word_size }
import ./doubt { GaveUp }
import ./packing
import ./screen { Cells }
import ./survey { Survey }

// Places are kept in 16 bits, with room for adding two of them.
pub const max_cells = 16_000
pub const lane_count = 32

pub type Place = i16 where 0 <= it <= max_cells
pub type Lanes<T: Plain> = [T; lane_count]

// An attribute and then a character, which are packed so that they share a lane.
pub type Cell = u16

inline fn cell_of(character: u8, attribute: u8) -> Cell { u16(attribute) * 256 + u16(character) }

pub inline fn attribute_of(cell: Cell) -> u16 { cell >> 8 }

pub inline fn character_of(cell: Cell) -> u16 { cell & 255 }

// Cells to be painted from left to right. The cursor has to go from one end to the other.
pub data Stretch { from: Size, to: Size, last_stale: Size } where from <= last_stale < to

// The flags of a segment or a piece. A hop isn't stale.
pub const stale_flag: u8 = 1
pub const text_flag: u8 = 2
pub const cut_off_flag: u8 = 4  // No write can go on from the piece before.
const begins_flag: u8 = 8       // It doesn't continue a run.
const hop_flag: u8 = 16

// The stale cells are first..end, in a run of run_start..run_end. A hop goes from `first` to `end`,
// in either direction, and has the attribute of the piece before it. `cell` is its first one.
pub data Piece {
  run_start: Place,
  first: Place,
  end: Place,
  run_end: Place,
  cell: Cell,
  flags: u16,
}

// A vector's worth of pieces. The last group is filled out with zeros, which are empty hops.
pub data Group {
  run_starts: Lanes<Place>,
  firsts: Lanes<Place>,
  ends: Lanes<Place>,
  run_ends: Lanes<Place>,
  cells: Lanes<Cell>,
  flags: Lanes<u16>,
}

pub data Pieces { groups: List<Group> }

// The pieces are first packed into one list, which has a part for each of these.
table Column {
  run_start
  first
  end
  run_end
  cell
  flags
}

// Each has a place before the first segment and after the last, for their neighbors.
type Segments {
  count: Size,
  places: List<u16>,
  flags: List<u8>,
  characters: List<u8>,
  attributes: List<u8>,
}
  where count + word_size < places.size,
    flags.size == places.size,
    characters.size == places.size,
    attributes.size == places.size

// The cells that begin a segment, and their flags.
data Cuts { segments: Band, begins: Band, texts: Band, cut_off: Band }

pub inline fn lanes<T: Plain + Copy>(lane: fn(masks.Lane32) -> T) -> Lanes<T> {
  var values = [lane(0); lane_count]
  for k in 0..lane_count { values[k] = lane(k) }
  values
}

inline fn lanes_at<T: Plain + Copy>(values: [T], start: Size) -> Lanes<T> {
  var loaded = [values[start]; lane_count]
  loaded.copy_from(values[start..start + lane_count])
  loaded
}

pub inline fn Group.piece(self, k: masks.Lane32) -> Piece {
  Piece {
    run_start: @run_starts[k],
    first: @firsts[k],
    end: @ends[k],
    run_end: @run_ends[k],
    cell: @cells[k],
    flags: @flags[k],
  }
}

pub inline fn Piece.has(self, flag: u8) -> Bool { @flags & u16(flag) != 0 }

pub inline fn Piece.is_space(self) -> Bool { character_of(@cell) == u16(screen.space) }

pub fn Pieces.new(wanted: Cells, facts: Survey, stale: [u64], stretches: [Stretch]) -> Pieces
    fails GaveUp {
  require wanted.characters.size == facts.cell_count <= max_cells, stale.size == facts.typed.size
  proved require stretches.all(stretch => stretch.to <= facts.cell_count)

  (cuts, segment_count, stale_count) = cut(facts, stale, stretches)
  hops = 2 * stretches.size + 1
  segments = list_segments(wanted, stale, stretches, cuts, segment_count + hops)
  capacity = stale_count + hops + lane_count
  var columns = List.filled(Column.all.size * capacity, u16(0))
  count = pack(segments, edit columns, capacity)
  Pieces { groups: group(columns, capacity, count) }
}

// Returns how many pieces the segments make.
simd fn pack(segments: Segments, edit columns: [u16], capacity: Size) -> Size fails GaveUp {
  require columns.size == Column.all.size * capacity, capacity >= lane_count
  claim if succeeds { result + lane_count <= capacity }

  var first_count: Size = 0, last_count: Size = 0
  for base in 0..segments.count.ceil_div(lane_count) {
    at = base * lane_count + 1
    (earlier, here) = (lanes_at(segments.flags, at - 1), lanes_at(segments.flags, at))
    (next, after_next) = (lanes_at(segments.flags, at + 1), lanes_at(segments.flags, at + 2))

    // In a run, stale and correct segments take turns.
    is_piece = masks.bitmask_x32(k => here[k] & (stale_flag | hop_flag) != 0)
    firsts = u64(is_piece & masks.bitmask_x32(k => (earlier[k] | here[k]) & begins_flag != 0))
    lasts = u64(is_piece & masks.bitmask_x32(k => (next[k] | after_next[k]) & begins_flag != 0))
    (before, first) = (lanes_at(segments.places, at - 1), lanes_at(segments.places, at))
    (end, after) = (lanes_at(segments.places, at + 1), lanes_at(segments.places, at + 2))
    (characters, attributes) =
      (lanes_at(segments.characters, at), lanes_at(segments.attributes, at))
    run_start = lanes(k => if here[k] & begins_flag != 0 { first[k] } else { before[k] })
    run_end = lanes(k => if next[k] & begins_flag != 0 { end[k] } else { after[k] })
    cell = lanes(k => cell_of(characters[k], attributes[k]))
    (first_order, last_order) =
      (packing.order<lane_count>(firsts), packing.order<lane_count>(lasts))
    append(edit columns, capacity, :run_start, first_count, run_start, first_order)
    append(edit columns, capacity, :first, first_count, first, first_order)
    append(edit columns, capacity, :end, last_count, end, last_order)
    append(edit columns, capacity, :run_end, last_count, run_end, last_order)
    append(edit columns, capacity, :cell, first_count, cell, first_order)
    append(edit columns, capacity, :flags, first_count, lanes(k => u16(here[k])), first_order)
    first_count += firsts.count_ones()
    last_count += lasts.count_ones()
    if max(first_count, last_count) + lane_count > capacity { fail GaveUp {} }
  }

  for column in Column.all {
    columns[Int(column) * capacity + first_count..][..lane_count].copy_from([u16(0); lane_count])
  }

  first_count
}

inline fn append(
  edit columns: [u16],
  capacity: Size,
  column: Column,
  size: Size,
  values: Lanes<u16>,
  order: Lanes<u8>,
) {
  packing.store(values, order, edit columns, Int(column) * capacity + size)
}

simd fn group(columns: [u16], capacity: Size, count: Size) -> List<Group> fails GaveUp {
  require columns.size == Column.all.size * capacity, count + lane_count <= capacity

  List.filled_by(count.ceil_div(lane_count), index => {
    start = index * lane_count
    Group {
      run_starts: places_at(columns, Int(Column.run_start) * capacity + start),
      firsts: places_at(columns, Int(Column.first) * capacity + start),
      ends: places_at(columns, Int(Column.end) * capacity + start),
      run_ends: places_at(columns, Int(Column.run_end) * capacity + start),
      cells: lanes_at(columns, Int(Column.cell) * capacity + start),
      flags: lanes_at(columns, Int(Column.flags) * capacity + start),
    }
  })
}

inline fn places_at(columns: [u16], start: Size) -> Lanes<Place> fails GaveUp {
  values = lanes_at(columns, start)
  if masks.bitmask_x32(k => values[k] > max_cells) != 0 { fail GaveUp {} }
  var places: Lanes<Place> = [0; lane_count]
  for k in 0..lane_count { places[k] = Place(values[k]) }
  places
}

// Returns the cuts of each band, and how many segments there are, and how many of those are stale.
simd fn cut(facts: Survey, stale_cells: [u64], stretches: [Stretch]) -> (List<Cuts>, Size, Size) {
  require stale_cells.size == facts.typed.size, facts.cell_count <= max_cells
  proved require stretches.all(stretch => stretch.to <= facts.cell_count)
  claim result.0.size == stale_cells.size / band_size, result.1 < 1 << 32, result.2 < 1 << 32

  var ends = List.filled(stale_cells.size, u64(0))
  for stretch in stretches {
    ends[stretch.to / word_size] |= u64(1) << (stretch.to % word_size)
  }

  var cuts = List<Cuts>(), counts = band(_ => 0)
  cuts.reserve_exact(stale_cells.size / band_size)
  var last_text = band(_ => 0)
  var last_cells = band(_ => 0)
  var last_in_runs = band(_ => 0)
  var last_broken = band(_ => 0)
  for base in 0..stale_cells.size / band_size {
    invariant cuts.size == base and every k in 0..band_size { counts[k] <= base << 39 }

    at = base * band_size
    (stale, spaces, repeats) =
      (band_at(stale_cells, at), band_at(facts.spaces, at), band_at(facts.repeats, at))
    (in_runs, all_joined, fences) =
      (facts.in_runs(at), band_at(facts.joined, at), band_at(ends, at))
    joined = band(k => all_joined[k] & ~fences[k])
    text = band(k => text_cells(stale[k], spaces[k], joined[k], repeats[k], in_runs[k]))
    cells = band(k => text[k] | stale[k])

    // A word's top bit says if a cell that isn't joined comes after its last stale one.
    broken = band(k => if ~(joined[k] | stale[k]) > stale[k] { u64(1) << 63 } else { 0 })
    (after_text, after_cell) = (following(text, last_text), following(cells, last_cells))
    (after_run, after_broken) = (following(in_runs, last_in_runs), following(broken, last_broken))
    begins = band(k => ~repeats[k] & ~(text[k] & after_text[k] & joined[k]))

    // Correct cells that aren't in runs needn't be told apart.
    segments =
      band(k => (cells[k] ^ after_cell[k]) | (begins[k] & (cells[k] | in_runs[k] | after_run[k])))

    // Adding carries the bit of a cell that isn't joined up to the next stale one.
    cut_off = band(k => ~joined[k] | ((~(joined[k] | stale[k]) | after_broken[k]) +% ~stale[k]))
    cuts.push(Cuts { segments, begins, texts: text, cut_off })
    counts = band(
      k => counts[k]
        + u64(segments[k].count_ones())
        + (u64((segments[k] & stale[k]).count_ones()) << 32)
    )
    (last_text, last_cells, last_in_runs, last_broken) = (text, cells, in_runs, broken)
  }

  var total: u64 = 0
  for k in 0..band_size { total += counts[k] }
  (cuts, Int(total & 0xffff_ffff), Int(total >> 32))
}

// Returns the cells of a word that are text. A hole that crosses into another word is left out.
inline fn text_cells(stale: u64, spaces: u64, joined: u64, repeats: u64, in_runs: u64) -> u64 {
  plain = stale & ~spaces & ~in_runs

  // Breaking off a write gains at a second correct cell or space, and at a third cell of any run.
  gains = (~stale & ~(stale <<% 1)) | (repeats & (spaces | (repeats <<% 1)))
  carries_on = joined & ~gains
  var near_plain = plain | ((plain <<% 1) & carries_on)
  near_plain |= (near_plain <<% 1) & carries_on
  near_plain |= (near_plain <<% 1) & carries_on
  var text = plain | (((plain & carries_on) >> 1) & near_plain)
  text |= ((text & carries_on) >> 1) & near_plain
  text | (((text & carries_on) >> 1) & near_plain)
}

simd fn list_segments(
  wanted: Cells,
  stale: [u64],
  stretches: [Stretch],
  cuts: [Cuts],
  most: Size,
) -> Segments fails GaveUp {
  require wanted.characters.size <= min(max_cells, cuts.size * band_size * word_size)
  require cuts.size * band_size <= stale.size, 1 <= most <= 1 << 50
  proved require stretches.all(stretch => stretch.to <= wanted.characters.size)

  capacity = most + word_size + 2
  var places = List.filled(capacity, u16(0)), flags = List.filled(capacity, u8(0))
  var characters = List.filled(capacity, u8(0)), attributes = List.filled(capacity, u8(0)), end = 2
  hop = hop_flag | begins_flag | cut_off_flag
  flags[1] = hop
  for stretch in stretches {
    var opening = u64(1) << (stretch.from % word_size), within = ~(opening - 1)
    var index: Size = stretch.from / word_size
    end_index = stretch.to.ceil_div(word_size)
    while index < end_index {
      decreases end_index - index

      (base, k) = (index * word_size, index % band_size)
      word = cuts[index / band_size]
      chosen =
        (word.segments[k] | opening) & within & bitmap.first_bits(min(stretch.to - base, word_size))
      (stale_cells, texts, cut_off, begins) =
        (stale[index], word.texts[k], word.cut_off[k], word.begins[k] | opening)
      var word_flags: survey.Vector = [0; word_size]
      for i in 0..word_size {
        word_flags[i] = flag_at(stale_cells, i, stale_flag)
          | flag_at(texts, i, text_flag)
          | flag_at(cut_off, i, cut_off_flag)
          | flag_at(begins, i, begins_flag)
      }

      count = min(wanted.characters.size - base, word_size)
      start = u16(Place(base))
      order = packing.order<word_size>(chosen)
      var word_places = [u16(0); word_size]
      for i in 0..word_size { word_places[i] = start + u16(order[i]) }
      places[end..end + word_size].copy_from(word_places)
      packing.store(survey.load_some(wanted.characters, base, count), order, edit characters, end)
      packing.store(survey.load_some(wanted.attributes, base, count), order, edit attributes, end)
      packing.store(word_flags, order, edit flags, end)
      end += chosen.count_ones()
      if end + word_size > capacity { fail GaveUp {} }
      (opening, within) = (0, u64.max_value())

      // Of a gap's segments, only the first two and the last are ever a piece's neighbors.
      index += 1
      if stale_cells == 0 and chosen.count_ones() >= 2 {
        index = skip_gap(stale, cuts, index, end_index)
      }
    }

    (places[end], flags[end], attributes[end]) =
      (u16(stretch.to), hop, wanted.attributes[stretch.last_stale])
    end += 1
    if end + word_size > capacity { fail GaveUp {} }
  }

  // The last hop ends at 0, where the zeros that follow it begin.
  flags[end..end + word_size].copy_from([u8(0); word_size])
  (places[end], flags[end]) = (0, begins_flag)
  Segments { count: end - 1, places, flags, characters, attributes }
}

// Returns the last word from `start` on that has a cut, and comes before the first with a stale
// cell. If there's none, it returns that first word. It returns `end` if no word has a stale cell.
inline fn skip_gap(stale: [u64], cuts: [Cuts], start: Size, end: Size) -> Size {
  require start <= end <= min(stale.size, cuts.size * band_size)
  claim start <= result <= end

  var last_cut = -1
  for index in start..end {
    if stale[index] != 0 {
      return if last_cut < 0 { index } else { last_cut }
    }

    has_cut = cuts[index / band_size].segments[index % band_size] != 0
    last_cut = if has_cut { index } else { last_cut }
  }

  end
}

inline fn flag_at(word: u64, bit: Int, flag: u8) -> u8 {
  require 0 <= bit < word_size

  if (word >> bit) & 1 == 1 { flag } else { 0 }
}
