// The save file. There's one, which only one running game may use at a time.
import io
import json
import settings
import ./descent { Descent, Saved }

pub data Unusable { message: LogLine }

pub type SaveFile { pub readonly path: Path, lock: io.Lock }

pub fn SaveFile.open() -> SaveFile {
  folder = settings.path("XDG_STATE_HOME/swapper")
    else settings.path("HOME/.local/state/swapper")
    else fail Unusable { message: "set HOME or XDG_STATE_HOME, so that there's somewhere to save" }
  io.make_private_folders(folder)
  lock = io.lock("{folder}/", 0s) catch io.Error { reason: :busy, .. } {
    fail Unusable { message: "the game is already running somewhere else" }
  }

  SaveFile { path: "{folder}/save.json", lock }
}

// A stale save can be read, but no longer leads to the game that was left.
pub type Found = nothing | game(Descent) | stale(Saved)

pub fn load(path: Path) -> Found {
  // A file that's there but can't be used is never taken for no save at all.
  claim if succeeds and result is :nothing { io.read failed io.Error { reason: :missing, .. } }

  bytes = io.read(path) catch io.Error { reason: :missing, .. } { return :nothing }
  saved = json.decode<Saved>(bytes) catch _ {
    return :stale(without_undone(bytes) catch _ { fail damaged(path) })
  }

  if Descent.restore(saved) is some(game) { :game(game) } else { :stale(saved) }
}

// The floor and the score can still be used if only the moves to put back can't be read.
fn without_undone(bytes: [u8]) -> Saved {
  var tree = json.parse(bytes).tree()
  _ = tree.remove("undone")
  tree.root().decode<Saved>()
}

pub fn damaged(path: Path) -> Unusable {
  Unusable { message: "{path.display()} is damaged, or from another version. --new replaces it" }
}

pub fn store(path: Path, saved: Saved) { io.save(path, json.encode(saved)) }
