// Styles and lines of text that the screens share.
import extra/tui { Frame, Run, Style }
import ./journal { Tone }

pub type Line = List<Run>

pub const plain = Style {}
pub const faint = Style { color: :numbered(244) }
pub const strong = Style { bold: true }
pub const magic = Style { color: :numbered(213), bold: true }
pub const warning = Style { color: :numbered(221), bold: true }
pub const danger = Style { color: :numbered(203), bold: true }

pub table style_of(tone: Tone) -> Style {
  :plain => plain
  :spell => magic
  :harm  => Style { color: :numbered(215) }
  :ruin  => danger
}

pub fn run(text: Str, style: Style = plain) -> Run { Run { text, style } }

pub fn put_lines(edit frame: Frame, left: Int, top: Int, lines: [Line]) {
  for i, line in lines { frame.put_row(left, top + i, line) }
}

// Turns "key action, key action" into a line with the keys picked out.
pub fn key_help(keys: Str) -> Line {
  var line = Line()
  for item in keys.split_text(", ") {
    (key, action) = item.cut(' ')
    line.extend([run(key, strong), run(" {action else ""}  ", faint)])
  }

  line
}
