// Invents what a training center's terminals show: editors, job logs, menus, forms and pop-ups.

import random { Rng }
import repainter { Field, Screen }

const plain: u8 = 0
const title: u8 = 1
const label: u8 = 2
const keyword: u8 = 3
const input: u8 = 4
const warning: u8 = 12

// The rows above and below a panel's body.
const header_rows = 3
const footer_rows = 2

const verbs: List<Text> = ["MOVE", "PERFORM", "IF", "COMPUTE", "ADD", "READ", "CALL", "DISPLAY"]
const joiners: List<Text> = ["TO", "UNTIL", "GIVING", "USING", "AND", "INTO"]

const nouns: List<Text> = [
  "CUSTOMER", "TOTAL", "RATE", "HOURS", "ACCOUNT", "BALANCE", "RECORD", "INDEX", "PAY", "STATUS",
  "BRANCH", "DATE", "CODE", "NAME", "LIMIT", "TAX",
]

const words: List<Text> = [
  "step", "ended", "dataset", "allocated", "to", "was", "kept", "volume", "job", "started", "class",
  "records", "read", "written", "catalog", "on", "utility", "library", "display", "member",
]

table Panel {
  editor
  job_log
  menu
  form
}

// `lines` has a seed for each line of the panel, and `top` is the first line in view.
pub type Session {
  rows: Size,
  columns: Size,
  panel: Panel = :menu,
  lines: List<u64> = [],
  top: Size = 0,
  seconds: Int = 0,
  message: u64 = 0,
  pop_up: u64? = none,
}

pub fn Session.new(edit rng: Rng, rows: Size, columns: Size) -> Session {
  var session = Session { rows, columns, seconds: rng.between(8 * 3600, 9 * 3600) }
  session.open(edit rng, Panel.all[rng.below(4)])
  session
}

fn Session.body_rows(self) -> Size { @rows - header_rows - footer_rows }

fn Session.open(edit self, edit rng: Rng, panel: Panel) {
  count = match panel {
    :editor | :job_log => 400
    :menu => rng.between(5, 14)
    :form => rng.between(@body_rows() / 2, @body_rows())
  }

  (@panel, @top, @pop_up) = (panel, 0, none)
  @lines = List.filled_by(count, _ => rng.next())
}

// Only these panels can be scrolled or paged.
pub fn Session.shows_document(self) -> Bool { @panel is :editor | :job_log and @pop_up is none }

pub fn Session.change_a_little(edit self, edit rng: Rng) {
  @seconds += rng.between(1, 90)
  match rng.below(3) {
    0 => {}
    1 => @message = rng.next()
    else => for _ in 0..rng.between(1, 3) {
      // The top bits of a line's seed choose the value at its end.
      @lines[@top + rng.below(min(@body_rows(), @lines.size - @top))] ^= rng.next() >> 48 << 48
    }
  }
}

pub fn Session.scroll(edit self, edit rng: Rng) {
  line = @top + rng.below(@body_rows())
  distance = if rng.chance(0.5) { 1 } else { rng.between(2, @body_rows() / 2) }
  match rng.below(6) {
    0 => @lines.insert(line, rng.next())
    1 => @lines.remove(line)
    2 if distance <= @top => @top -= distance
    else => @top += distance
  }

  @extend_document(edit rng)
}

pub fn Session.turn_page(edit self, edit rng: Rng) {
  @top += @body_rows()
  @extend_document(edit rng)
}

fn Session.extend_document(edit self, edit rng: Rng) {
  while @lines.size < @top + @rows { @lines.push(rng.next()) }
}

pub fn Session.switch(edit self, edit rng: Rng) {
  if @pop_up is not none {
    @pop_up = none
  } else if rng.chance(0.25) {
    @pop_up = rng.next()
  } else if @shows_document() and rng.chance(0.5) {
    @open(edit rng, Panel.all[2 + rng.below(2)])
  } else {
    @open(edit rng, Panel.all[rng.below(2)])
  }
}

pub fn Session.typing(self, edit rng: Rng) -> List<Field> {
  command = Field { row: 1, column: 13, length: 40 }
  match rng.below(20) {
    0..=5 => [command]
    6..=9 => [command, Field { row: header_rows + rng.below(@body_rows()), column: 30, length: 20 }]
    10 | 11 =>
      List.filled_by(@body_rows(), i => Field { row: header_rows + i, column: 0, length: 6 })
    else => []
  }
}

// Puts pieces of text one after another in a row, and cuts them off at its end.
type Pen { row: Int, column: Int = 0 }

fn Pen.put(edit self, edit shown: Screen, text: Str, attribute: u8) {
  part = text.first_bytes(shown.columns - @column)
  if not part.is_empty() { shown.put(@row, @column, part, attribute) }
  @column += part.size
}

fn any_of(edit rng: Rng, choices: [Text]) -> Text { choices[rng.below(choices.size)] }

fn phrase(edit rng: Rng, count: Int) -> Text {
  List.filled_by(count, _ => any_of(edit rng, words)).join(" ")
}

pub fn Session.draw(self) -> Screen {
  var shown = Screen.new(@rows, @columns)
  shown.put(
    0,
    0,
    " {@panel.name.upper_ascii()}  CLASS.LIB(M{@lines[0] % 1000})".pad_end(@columns),
    title,
  )
  shown.put(0, @columns - 9, clock(@seconds), title)
  shown.put(1, 0, "Command ===>", label)
  shown.put(1, 13, "_".repeat(40), input)
  shown.put(1, @columns - 12, "Line {(@top + 1).zero_pad(5)}", label)
  shown.put(2, 0, "-".repeat(@columns), label)
  for i in 0..min(@body_rows(), @lines.size - @top) {
    @draw_line(edit shown, header_rows + i, @top + i)
  }

  if @message % 3 != 0 {
    var rng = random.new(@message)
    shown.put(@rows - 2, 1, phrase(edit rng, rng.between(2, 6)), warning)
  }

  shown.put(@rows - 1, 1, "F1=Help  F2=Split  F3=Exit  F7=Up  F8=Down  F10=Left  F12=Cancel", label)
  if @pop_up is some(seed) { draw_pop_up(edit shown, seed) }
  shown.move_cursor(1, 13)
  shown
}

fn clock(seconds: Int) -> Text {
  [seconds / 3600 % 24, seconds / 60 % 60, seconds % 60].map(n => n.zero_pad(2)).join(":")
}

fn Session.draw_line(self, edit shown: Screen, row: Int, line: Int) {
  var rng = random.new(@lines[line] & 0xffff_ffff_ffff), pen = Pen { row }
  value = "{(@lines[line] >> 48) % 10_000}"
  match @panel {
    :editor => {
      pen.put(edit shown, (line + 1).zero_pad(6), label)
      pen.put(edit shown, " ".repeat(1 + 4 * rng.below(4)), plain)
      match rng.below(10) {
        0 => {}
        1 => pen.put(edit shown, "END-IF", keyword)
        2 => pen.put(edit shown, "* {phrase(edit rng, rng.between(2, @columns / 9))}", input)
        else => {
          for i in 0..rng.between(1, @columns / 30 + 1) {
            pen.put(edit shown, any_of(edit rng, if i == 0 { verbs } else { joiners }), keyword)
            pen.put(edit shown, " {any_of(edit rng, nouns)}-{any_of(edit rng, nouns)} ", plain)
          }

          if rng.chance(0.3) { pen.put(edit shown, "= {value}", plain) }
        }
      }
    }
    :job_log => {
      attribute = if rng.chance(0.1) { warning } else { plain }
      pen.put(edit shown, "{clock(30_000 + line * 3)} JOB0{@lines[0] % 9000 + 1000}  ", plain)
      pen.put(edit shown, "IEF{rng.between(100, 140)}I ", keyword)
      pen.put(edit shown, "{phrase(edit rng, rng.between(2, @columns / 11))} {value}", attribute)
    }
    :menu => {
      pen.put(edit shown, "{line + 1}".pad_start(5), keyword)
      pen.put(edit shown, "  {any_of(edit rng, nouns).pad_end(12)}", label)
      pen.put(edit shown, "{phrase(edit rng, rng.between(2, 5))} {value}", plain)
    }
    :form => if not rng.chance(0.15) {
      name = "  {any_of(edit rng, nouns)} {any_of(edit rng, words)} "
      pen.put(edit shown, "{name}{" .".repeat(14)}".first_bytes(28), label)
      pen.column += 2
      pen.put(edit shown, value.pad_end(rng.between(8, 30), '_'), input)
    }
  }
}

fn draw_pop_up(edit shown: Screen, seed: u64) {
  var rng = random.new(seed)
  (height, width) = (rng.between(5, 10), rng.between(30, 50))
  (top, left) = (rng.between(4, 10), rng.between(5, 25))
  for i in 0..height {
    inside = " {phrase(edit rng, rng.below(4))}".pad_end(width)
    text = if i == 0 or i == height - 1 { "+{"-".repeat(width)}+" } else { "|{inside}|" }
    shown.put(top + i, left, text, title)
  }
}
