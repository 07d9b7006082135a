// The log of one floor. Each entry names the earlier entries that caused it.

// An entry's position in the log.
pub type EntryId = Size

pub const first_entry: EntryId = 0

pub type Tone = plain | spell | harm | ruin

pub data Entry { turn: Size, text: Text, tone: Tone, causes: List<EntryId> }

pub type Journal { pub readonly entries: List<Entry> = [] }
  // A cause always comes before its effect, so following causes never goes in a circle.
  claim every at, entry in @entries {
    every cause in entry.causes { cause < at }
  }

// One line of an explanation. `depth` counts the steps back from the entry that's being explained.
pub data Link { entry: EntryId, depth: Size }

pub fn latest(entries: [EntryId?]) -> EntryId? { entries.filter_map(entry => entry).max() }

// Returns whether one entry came after another. None counts as earlier than any entry.
pub fn is_later(entry: EntryId?, than: EntryId?) -> Bool {
  one = entry else return false
  other = than else return true
  one > other
}

pub fn Journal.new() -> Journal { Journal {} }

// The most direct cause goes first. Callers pass whatever may have been a cause, so the nones and
// the repeats are left out.
pub fn Journal.add(edit self, turn: Size, text: Str, tone: Tone, causes: [EntryId?]) -> EntryId {
  // Nothing that's in the log is ever lost or rewritten.
  claim result == (old @entries).size and @entries.size == result + 1
  claim @entries[..result] == old @entries

  var known = List<EntryId>()
  for candidate in causes {
    cause = candidate else continue
    if cause >= @entries.size { panic("a cause hasn't happened yet") }
    if not known.has(cause) { known.push(cause) }
  }

  @entries.push(Entry { turn, text, tone, causes: known })
  @entries.size - 1
}

// Returns an entry and all that led to it. Each entry is followed by its causes, one level deeper.
// An entry that matters in several ways is listed once, under the most direct.
pub fn Journal.explain(self, entry: EntryId) -> List<Link> {
  var links = List<Link>(), listed = Set<EntryId>()
  var pending: List<Link> = [Link { entry, depth: 0 }]
  while pending.pop() is some(link) {
    if listed.has(link.entry) { continue }
    listed.add(link.entry)
    links.push(link)
    for _, cause in reverse @entries[link.entry].causes {
      pending.push(Link { entry: cause, depth: link.depth + 1 })
    }
  }

  links
}

// Returns the entries that this one caused directly.
pub fn Journal.effects(self, entry: EntryId) -> List<EntryId> {
  var found = List<EntryId>()
  for at, later in @entries {
    if later.causes.has(entry) { found.push(at) }
  }

  found
}
