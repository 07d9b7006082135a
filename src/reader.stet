// The log's own screen. It lists the whole log, or else one entry and the chain of causes behind
// it.
import extra/tui { Frame, Run }
import ./ink { Line, run }
import ./journal { EntryId, Journal, Link }

// `subject` is the entry that's being explained, and `selected` is a position in the list.
pub data Reader { subject: EntryId?, selected: Size }

// Deeper causes aren't indented any further, or there would be no room for their text.
const max_indent = 10

// The rows at the bottom, which show the selected entry's causes and effects.
const detail_rows = 7

// The log mustn't be empty.
pub fn Reader.at_end(log: Journal) -> Reader {
  Reader { subject: none, selected: log.entries.size - 1 }
}

pub fn Reader.explaining(entry: EntryId) -> Reader { Reader { subject: entry, selected: 0 } }

fn Reader.links(self, log: Journal) -> List<Link> {
  if @subject is some(entry) { return log.explain(entry) }
  List.filled_by(log.entries.size, entry => Link { entry, depth: 0 })
}

pub fn Reader.entry(self, log: Journal) -> EntryId { @links(log)[@selected].entry }

pub fn Reader.scroll(edit self, log: Journal, rows: Int) {
  @selected = (@selected + rows).clamp(0, @links(log).size - 1)
}

// Goes back to the whole log, with the same entry selected.
pub fn Reader.widen(edit self, log: Journal) {
  self = Reader { subject: none, selected: @entry(log) }
}

// Returns one entry of a list, with its turn, indented under what it caused.
pub fn rows_of(log: Journal, link: Link, width: Size) -> List<Line> {
  entry = log.entries[link.entry]
  because = if link.depth == 0 { "" } else { "{"  ".repeat(min(link.depth, max_indent) - 1)}└ " }
  hanging(
    "{"{entry.turn + 1}".pad_start(4)} {because}",
    run(entry.text, ink.style_of(entry.tone)),
    width,
  )
}

fn hanging(prefix: Str, text: Run, width: Size) -> List<Line> {
  indent = prefix.char_count()
  var rows = ink.wrap([text], max(width - indent, 1))
  for i, edit row in rows {
    row.insert(0, run(if i == 0 { Text(prefix) } else { " ".repeat(indent) }, ink.faint))
  }

  rows
}

// Draws on all but the last row.
pub fn Reader.draw(self, log: Journal, edit frame: Frame) {
  title = if @subject is none {
    "The log of this floor"
  } else {
    "Why it happened. Under each line are its causes."
  }

  frame.put_row(0, 0, [run("Turn ", ink.faint), run(title, ink.strong)])

  has_details = frame.rows > 2 * detail_rows
  list_rows = max(frame.rows - 2 - if has_details { detail_rows } else { 0 }, 1)
  ink.put_lines(edit frame, 0, 1, @list(log, frame.columns, list_rows))
  if has_details {
    ink.put_lines(
      edit frame,
      0,
      1 + list_rows,
      details(log, @entry(log), frame.columns).first_items(detail_rows),
    )
  }
}

// Returns the rows around the selection.
fn Reader.list(self, log: Journal, width: Size, count: Size) -> List<Line> {
  var rows = List<Line>(), selected_row = 0
  links = @links(log)
  for at in max(@selected - count, 0)..min(@selected + count, links.size) {
    var item = rows_of(log, links[at], width)
    if at == @selected {
      selected_row = rows.size
      for edit row in item {
        for edit part in row { part.style.reverse = true }
      }
    }

    rows.append(item)
  }

  first = max(min(selected_row - count / 2, rows.size - count), 0)
  rows[first..].first_items(count).list()
}

fn details(log: Journal, entry: EntryId, width: Size) -> List<Line> {
  var rows: List<Line> = [[run("─".repeat(width), ink.faint)]]
  causes = log.entries[entry].causes
  if causes.is_empty() { rows.push([run("Nothing earlier caused this.", ink.faint)]) }
  for (label, others) in [("Because ", causes), ("Led to  ", log.effects(entry))] {
    for other in others {
      rows.append(hanging(label, run(log.entries[other].text), width))
    }
  }

  rows
}
