// Styles and lines of text that the screens share.
import extra/tui { Frame, Run, Style }
import ./journal { Tone }

pub type Line = List<Run>

pub const plain = Style {}
pub const faint = Style { color: :numbered(244) }
pub const strong = Style { bold: true }
pub const magic = Style { color: :numbered(213), bold: true }
pub const warning = Style { color: :numbered(221), bold: true }
pub const danger = Style { color: :numbered(203), bold: true }
pub const alarm = Style { ..danger, reverse: true }

pub table style_of(tone: Tone) -> Style {
  :plain => plain
  :spell => magic
  :harm  => Style { color: :numbered(215) }
  :ruin  => danger
}

pub fn run(text: Str, style: Style = plain) -> Run { Run { text, style } }

pub fn put_lines(edit frame: Frame, left: Int, top: Int, lines: [Line]) {
  for i, line in lines { frame.put_row(left, top + i, line) }
}

// Turns "key action, key action" into a line with the keys picked out.
pub fn key_help(keys: Str) -> Line {
  var line = Line()
  for item in keys.split_text(", ") {
    (key, action) = item.cut(' ')
    line.extend([run(key, strong), run(" {action else ""}  ", faint)])
  }

  line
}

pub data Card { title: Text, lines: List<Line> }

pub type Side = top | middle | bottom

// Draws a card in a box that's no larger than `size`. Long lines are wrapped, and if they still
// don't fit, the last row is an ellipsis.
pub fn boxed(card: Card, size: (Int, Int)) -> Frame {
  widest = card.lines.map(line => line.sum(part => part.text.char_count())).max() else 0
  width = min(max(widest, card.title.char_count() + 2), size.0 - 4)
  space = size.1 - 2
  if width < 1 or space < 1 { return Frame.new((0, 0)) }

  var rows = card.lines.flat_map(line => wrap(line, width))
  if rows.size > space {
    rows.truncate(space - 1)
    rows.push([run("…", faint)])
  }

  var box = Frame.new((width + 4, rows.size + 2))
  box.put(0, 0, "╭{"─".repeat(width + 2)}╮", faint)
  box.put(2, 0, " {card.title} ", strong)
  for i, edit row in rows {
    tui.trim_row_end(edit row)
    box.put(0, 1 + i, "│{" ".repeat(width + 2)}│", faint)
    box.put_row(2, 1 + i, row)
  }

  box.put(0, 1 + rows.size, "╰{"─".repeat(width + 2)}╯", faint)
  box
}

// Lays a box over whatever is there. It has to fit.
pub fn put_box(edit frame: Frame, box: Frame, side: Side) {
  top = match side {
    :top => 0
    :middle => (frame.rows - box.rows) / 2
    :bottom => frame.rows - box.rows
  }

  frame.put_frame((frame.columns - box.columns) / 2, top, box)
}

// An empty line still takes a row.
pub fn wrap(line: Line, width: Size) -> List<Line> {
  rows = tui.wrap(line, width)
  if rows.is_empty() { [[]] } else { rows }
}
