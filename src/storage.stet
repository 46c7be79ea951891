// Keeps the kitchen on disk between visits.
import error
import io
import json
import settings
import ./kitchen { Kitchen }

pub fn usual_folder() -> Path {
  settings.path("XDG_DATA_HOME/that-happened-to-me")
    else settings.path("HOME/.local/share/that-happened-to-me")
    else fail error.other("HOME isn't set, so name a folder with --kitchen")
}

// Keeps other runs out until the lock is dropped, since each would save over the other's visit.
pub fn take_seat(folder: Path) -> io.Lock {
  io.make_private_folders(folder)
  io.lock("{folder}/", 0s) catch io.Error { reason: :busy, .. } {
    fail error.other("someone is already at this table")
  }
}

// Returns none if you've never visited. A file that can't be read is left as it is.
pub fn load(folder: Path) -> Kitchen? {
  saved = io.read("{folder}/kitchen.json") catch io.Error { reason: :missing, .. } { return none }
  kitchen = json.decode_saved<Kitchen>(saved) catch e {
    fail error.other("kitchen.json can't be read, and has been left alone: {e}")
  }

  if kitchen.deck.any(memory => memory.is_falsified()) {
    fail error.other(
      "kitchen.json can't be read, and has been left alone: the worst day has been falsified"
    )
  }

  kitchen
}

// The file is private, because it comes to hold a memory of yours.
pub fn save(folder: Path, kitchen: Kitchen) {
  io.save_private("{folder}/kitchen.json", json.encode(kitchen))
}
