// The save file. There's one, which only one running game may use at a time.
import file_changes { Snapshot }
import io
import json
import settings
import ./descent { Descent }
import ./saves { Saved }

pub data Unusable { message: LogLine }

// Something else has taken the place of this game's save.
pub data Displaced {}

// `own` has the bytes that this game began with or last wrote. After a write that failed it has
// those too, since they may have reached the file.
pub type SaveFile { folder: Path, pub readonly path: Path, own: List<List<u8>> = [] }

// The folder's lock is kept apart from the SaveFile, which is copied along with the screen's state.
shared port FolderLock = Holder { hold }

type Holder { lock: io.Lock? = none }

fn Holder.hold(edit self, take lock: io.Lock) { @lock = lock }

default FolderLock = Holder {}

pub fn SaveFile.open() -> SaveFile {
  folder = settings.path("XDG_STATE_HOME/swapper")
    else settings.path("HOME/.local/state/swapper")
    else fail Unusable { message: "set HOME or XDG_STATE_HOME, so that there's somewhere to save" }
  io.make_private_folders(folder)
  lock = io.lock("{folder}/", 0s) catch io.Error { reason: :busy, .. } {
    fail Unusable { message: "the game is already running somewhere else" }
  }

  FolderLock.hold(lock)
  SaveFile { folder, path: "{folder}/save.json" }
}

// A stale save can be read, but no longer leads to the game that was left.
pub type Found = nothing | game(Descent) | stale(Saved)

pub fn SaveFile.load(edit self) -> Found {
  // A file that's there but can't be used is never taken for no save at all.
  claim if succeeds and result is :nothing { io.read failed io.Error { reason: :missing, .. } }

  bytes = io.read(@path) catch io.Error { reason: :missing, .. } { return :nothing }
  @own = [bytes]
  saved = json.decode<Saved>(bytes) catch _ {
    return :stale(without_undone(bytes) catch _ { fail damaged(@path) })
  }

  if saved.restore() is some(game) { :game(game) } else { :stale(saved) }
}

// The floor and the score can still be used if only the moves to put back can't be read.
fn without_undone(bytes: [u8]) -> Saved {
  var tree = json.parse(bytes).tree()
  _ = tree.remove("undone")
  tree.root().decode<Saved>()
}

pub fn damaged(path: Path) -> Unusable {
  Unusable { message: "{path.display()} is damaged, or from another version. --new replaces it" }
}

// Lets this game replace what's there now, without loading it.
pub fn SaveFile.take_over(edit self) {
  found = look_at(@path) catch _ { return }  // Saving will say what's wrong.
  if found.bytes is some(bytes) { @own = [bytes] }
}

// Reading a pipe could wait forever.
fn look_at(path: Path) -> Snapshot {
  if io.stat(path) is some(stat) and stat.kind != :file { fail Displaced {} }
  file_changes.snapshot(path) catch io.Error { reason: :denied, .. } { fail Displaced {} }
}

// Fails unless the file is this game's own, or missing.
fn SaveFile.inspect(self) -> Snapshot {
  found = look_at(@path)
  if found.bytes is some(bytes) and not @own.has(bytes) { fail Displaced {} }
  found
}

pub fn SaveFile.is_displaced(self) -> Bool {
  _ = @inspect() catch e { return e is Displaced(_) }
  false
}

pub fn SaveFile.is_intact(self) -> Bool {
  (@inspect() catch _ { return false }).bytes is not none
}

// Saves a game, unless something else is in its place.
pub fn SaveFile.store(edit self, saved: Saved) {
  // The write only goes ahead while the file is missing, or holds what was this game's own.
  claim before Snapshot.replace_if_unchanged(expected, _, _, _) {
    expected.bytes is none or (expected.bytes is some(replaced) and (old @own).has(replaced))
  }

  found = @inspect()
  bytes = json.encode(saved).into_bytes()
  @own = [found.bytes, bytes].filter_map(possible => possible)
  @keep_folder()
  found.replace_if_unchanged(@path, bytes) catch io.Error { reason: :changed, .. } {
    fail Displaced {}
  }

  @own = [bytes]
}

// Saves a game in place of whatever is there.
pub fn SaveFile.overwrite(self, saved: Saved) {
  @keep_folder()
  io.save(@path, json.encode(saved))
}

// Makes the folder again if it has been removed. The lock went with the old one, so this takes any
// that's free.
fn SaveFile.keep_folder(self) {
  if not io.exists(@folder) { io.make_private_folders(@folder) }
  lock = io.lock("{@folder}/", 0s) catch io.Error { reason: :busy, .. } { return }
  FolderLock.hold(lock)
}
