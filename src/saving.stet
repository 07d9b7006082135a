// The save file. There's one, which only one running game may use at a time.
import io
import json
import settings
import ./descent { Descent, Saved }

pub data Unusable { message: LogLine }

pub type SaveFile { pub readonly path: Path, lock: io.Lock }

pub fn SaveFile.open() -> SaveFile {
  folder = settings.path("XDG_STATE_HOME/swapper")
    else settings.path("HOME/.local/state/swapper")
    else fail Unusable { message: "set HOME or XDG_STATE_HOME, so that there's somewhere to save" }
  io.make_private_folders(folder)
  lock = io.lock("{folder}/", 0s) catch io.Error { reason: :busy, .. } {
    fail Unusable { message: "the game is already running somewhere else" }
  }

  SaveFile { path: "{folder}/save.json", lock }
}

// Returns none if nothing has been saved.
pub fn load(path: Path) -> Descent? {
  // A file that's there but can't be used is never taken for no save at all.
  claim if succeeds and result is none { io.read failed io.Error { reason: :missing, .. } }

  bytes = io.read(path) catch io.Error { reason: :missing, .. } { return none }
  damaged = Unusable {
    message: "{path.display()} is damaged, or from another version. --new replaces it",
  }

  saved = json.decode<Saved>(bytes) catch _ { fail damaged }
  Descent.restore(saved) else fail damaged
}

pub fn store(path: Path, saved: Saved) { io.save(path, json.encode(saved)) }
