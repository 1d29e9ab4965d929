// The plain encoder, which visits every cell and builds every plan. The real one has to send the
// very same bytes, ties included. This calls none of the package's coding.

import ../generators/scenes { Scene }
import ./model
import /screen { Screen }

type Mark = correct | stale | typed

data RowCopy { row: Int, order: List<u8> }

// The marks say what's left to paint, after any clearing and copying.
data Plan { clears: Bool, copies: List<RowCopy>, marks: List<Mark> }

// Returns the streams that update with and without copies, and then those that clear first.
pub fn streams(scene: Scene) -> List<List<u8>> {
  [false, true].flat_map(clears => plans(scene, clears)).map(plan => stream(plan, scene))
}

pub fn encode(scene: Scene) -> List<u8> { shortest(streams(scene)) }

pub fn repaint(scene: Scene) -> List<u8> {
  shortest(plans(scene, true).map(plan => stream(plan, scene)))
}

fn shortest(choices: [List<u8>]) -> List<u8> {
  choices.min_by(choice => choice.size) else panic("there's always a plan")
}

fn header(opcode: Int, operand: Int) -> List<u8> {
  if operand < 16 { return [u8(opcode * 32 + operand)] }
  [u8(opcode * 32 + 16 + operand / 256), u8(operand % 256)]
}

fn plans(scene: Scene, clears: Bool) -> List<Plan> {
  wanted = scene.wanted
  shown = if clears { Screen.new(wanted.rows(), wanted.columns) } else { scene.before }
  is_unknown = if clears { List<Bool>() } else { model.unknown_cells(scene) }
  var marks = compare(shown, 0, wanted, 0, wanted.cell_count(), is_unknown)
  for cell, is_typed in model.typed_cells(scene) {
    if is_typed { marks[cell] = :typed }
  }

  without_copies = Plan { clears, copies: [], marks }
  [with_copies(scene, without_copies), without_copies]
}

// An unknown cell of `shown` is like no other.
fn compare(
  shown: Screen,
  from: Int,
  wanted: Screen,
  to: Int,
  count: Int,
  is_unknown: [Bool] = [],
) -> List<Mark> {
  List.filled_by(count, i => {
    is_same = shown.characters[from + i] == wanted.characters[to + i]
      and shown.attributes[from + i] == wanted.attributes[to + i]
    if is_same and is_unknown.get(from + i) != true { Mark.correct } else { Mark.stale }
  })
}

// Each row is copied from the source that differs least, and the nearest such, if that's estimated
// to save bytes. But an old row that's partly unknown is used if it's estimated to save more.
fn with_copies(scene: Scene, take plan: Plan) -> Plan {
  (wanted, columns) = (scene.wanted, scene.wanted.columns)
  is_usable = plan.marks.chunks(columns).map(marks => not marks.has(:typed))
  is_unknown = model.unknown_cells(scene)
  var result = plan
  for row in 0..wanted.rows() {
    (start, end) = (row * columns, (row + 1) * columns)
    var closest = copy result.marks[start..end], order = List<u8>()
    if not is_usable[row] or not closest.has(:stale) { continue }
    follows_typing = result.marks.get(start - 1) == :typed
    painting_size = estimate(wanted, start, closest, follows_typing)
    for distance in 1..=min(64, wanted.rows()) {
      for (is_old, source, opcode, operand) in [
        (true, row + distance, 6, 2 * distance),
        (true, row - distance, 6, 2 * distance - 1),
        (false, row - distance, 7, distance - 1),
      ] {
        if is_usable.get(source) != true or (is_old and result.clears) { continue }
        marks = if is_old {
          compare(scene.before, source * columns, wanted, start, columns, is_unknown)
        } else {
          compare(wanted, source * columns, wanted, start, columns)
        }

        if marks.count(mark => mark == :stale) < closest.count(mark => mark == :stale) {
          (closest, order) = (marks, header(opcode, operand))
        }
      }
    }

    var size = copy_size(wanted, start, order, closest, follows_typing)
    if order.is_empty() or size >= painting_size { (size, order) = (painting_size, []) }
    for source in max(row - 64, 0)..min(row + 65, wanted.rows()) {
      in_source = is_unknown[source * columns..][..columns]
      if result.clears or source == row or not is_usable[source] { continue }
      if not (in_source.has(true) and in_source.has(false)) { continue }
      marks = compare(scene.before, source * columns, wanted, start, columns, is_unknown)
      other = header(6, if source > row { 2 * (source - row) } else { 2 * (row - source) - 1 })
      other_size = copy_size(wanted, start, other, marks, follows_typing)
      if other_size < size { (size, order, closest) = (other_size, other, marks) }
    }

    if not order.is_empty() {
      result.copies.push(RowCopy { row, order })
      result.marks[start..end].copy_from(closest)
    }
  }

  result
}

fn copy_size(wanted: Screen, start: Int, order: [u8], marks: [Mark], follows_typing: Bool) -> Int {
  order.size
    + if marks.has(:stale) { 2 + estimate(wanted, start, marks, follows_typing) } else { 0 }
}

// Counts the first stale cell of each run of like cells. A character takes its own cell and the two
// after it, and a space that isn't one of those takes 2. A row in which no run begins is free.
fn estimate(wanted: Screen, start: Int, marks: [Mark], follows_typing: Bool) -> Int {
  var size = 0, charged_to = 0, has_run_start = false, is_run_counted = false
  for column, mark in marks {
    cell = start + column
    character = wanted.characters[cell]
    if character != (wanted.characters.get(cell - 1) else ' ')
        or wanted.attributes[cell] != (wanted.attributes.get(cell - 1) else 0)
        or (column == 0 and follows_typing) {
      (has_run_start, is_run_counted) = (true, false)
    }

    if mark != :stale or is_run_counted { continue }
    is_run_counted = true
    if character != ' ' {
      size += column + 3 - max(column, charged_to)
      charged_to = column + 3
    } else if column >= charged_to {
      size += 2
    }
  }

  if has_run_start { size } else { 0 }
}

data Pen { stream: List<u8> = [], cursor: Int = 0, attribute: u8 = 0 }

fn stream(plan: Plan, scene: Scene) -> List<u8> {
  wanted = scene.wanted
  var pen = Pen {}, painted_to = 0
  if plan.clears { pen.clear(plan.marks) }
  for row_copy in plan.copies {
    row_start = row_copy.row * wanted.columns
    pen.paint(wanted, plan.marks, painted_to, row_start, goal: row_start)
    pen.stream.extend(row_copy.order)
    pen.cursor += wanted.columns
    painted_to = row_start
  }

  goal = if scene.leave_cursor { none } else { wanted.cursor_index }
  pen.paint(wanted, plan.marks, painted_to, wanted.cell_count(), goal)
  if scene.leave_cursor { pen.stream.extend(header(5, 4095)) }
  pen.stream
}

fn Pen.clear(edit self, marks: [Mark]) {
  var start = 0
  while start < marks.size {
    reach = marks[start..min(start + 4096, marks.size)]
    count = reach.find(:typed) else reach.size
    if count > 0 {
      @jump_to(start)
      @stream.extend(header(4, count - 1))
      @cursor += count
    }

    start += max(count, 1)
  }
}

fn Pen.jump_to(edit self, goal: Int) {
  while @cursor != goal {
    distance = (goal - @cursor).clamp(-4096, 4096)
    @stream.extend(header(if distance > 0 { 0 } else { 1 }, distance.abs() - 1))
    @cursor += distance
  }
}

// Of two moves that cost the same, the earlier one here is chosen, and then the shorter.
table Move | opcode: Int {
  jump     | 0
  erase    | 4
  write    | 2
  repeat   | 3
}

// The cost of a path, its last move's place in the table, and the cells which that covers.
type Step = (Int, Int, Int)

fn Pen.paint(edit self, wanted: Screen, marks: [Mark], start: Int, end: Int, goal: Int?) {
  stretch = marks[start..end]
  if stretch.find(:stale) is some(first) and stretch.find_last(:stale) is some(last) {
    @jump_to(min(@cursor, start + first))
    (from, to) = (@cursor, max(start + last + 1, goal else 0))
    steps = find_steps(wanted.characters[from..to], wanted.attributes[from..to], marks[from..to])
    var path = List<Step>(), place = to - from
    while place > 0 {
      path.push(steps[place])
      place -= steps[place].2
    }

    while path.pop() is some((_, position, count)) {
      (move, attribute) = (Move.all[position], wanted.attributes[@cursor])
      if move != :jump and attribute != @attribute {
        @stream.extend(header(5, attribute))
        @attribute = attribute
      }

      @stream.extend(header(move.opcode, count - 1))
      if move == :write { @stream.extend(wanted.characters[@cursor..@cursor + count]) }
      if move == :repeat { @stream.push(wanted.characters[@cursor]) }
      @cursor += count
    }
  }

  if goal is some(place) { @jump_to(place) }
}

// Returns the best way across the first n cells, for each n. Attributes are left out of the costs.
fn find_steps(characters: [u8], attributes: [u8], marks: [Mark]) -> List<Step> {
  var steps: List<Step> = [(0, 0, 0)]

  // The earliest starts of a jump and of a repeat across this cell, and the best start of a write.
  var jump_start = 0, repeat_start = 0, write_start = 0
  for cell, mark in marks {
    end = cell + 1
    if cell == 0 or attributes[cell] != attributes[cell - 1] or marks[cell - 1] == :typed {
      (repeat_start, write_start) = (cell, cell)
    } else if characters[cell] != characters[cell - 1] {
      repeat_start = cell
    }

    if excess(steps, cell) <= excess(steps, write_start) { write_start = cell }
    fill = best_run(steps, if characters[cell] == ' ' { :erase } else { :repeat }, repeat_start)
    if mark == :stale {
      if end - write_start > 4096 {
        write_start = end - 4096
        for place in end - 4096..end {
          if excess(steps, place) <= excess(steps, write_start) { write_start = place }
        }
      }

      write = step_from(steps, :write, write_start)
      steps.push(
        if repeat_start < cell or characters[cell] == ' ' { min(write, fill) } else { write }
      )
      jump_start = end
    } else {
      jump = best_run(steps, :jump, jump_start)
      steps.push(
        if repeat_start < jump_start and mark == :correct { min(jump, fill) } else { jump }
      )
    }
  }

  steps
}

// Returns how much more it costs to reach a place than a byte for each cell.
fn excess(steps: [Step], place: Int) -> Int { steps[place].0 - place }

fn best_run(steps: [Step], move: Move, earliest: Int) -> Step {
  min(
    step_from(steps, move, max(earliest, steps.size - 16)),
    step_from(steps, move, max(earliest, steps.size - 4096)),
  )
}

// Returns the step that goes from a place to the first one that has no step yet.
fn step_from(steps: [Step], move: Move, start: Int) -> Step {
  count = steps.size - start
  payload = match move {
    :jump | :erase => 0
    :repeat => 1
    :write => count
  }

  (steps[start].0 + (if count <= 16 { 1 } else { 2 }) + payload, Int(move), count)
}
