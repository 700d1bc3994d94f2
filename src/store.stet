// Keeps each list's progress between runs, in a file of its own.
import codec
import io
import json { Json }
import settings
import sha256
import ./progress { Progress }

// The screen is frozen while a save waits for another run's.
const longest_wait = 5s

pub fn state_folder() -> Path? {
  xdg = settings.path("XDG_STATE_HOME/say-them") catch _ { none }
  home = settings.path("HOME/.local/state/say-them") catch _ { none }
  if_absolute(xdg) else if_absolute(home)
}

// A relative folder would be another one wherever the program was started.
fn if_absolute(folder: Path?) -> Path? {
  if (try folder).display().starts_with("/") { folder } else { none }
}

// Where one list's progress goes. `list` tells it from every other list. Without either field,
// loading and saving fail.
pub data Slot { folder: Path?, list: Text? }

pub data NoPlace {}

// `list` is there for a person who's looking for one list's file.
data Saved { list: Text, progress: Progress }

Saved is Json { is_saved = true }

pub fn Slot.load(self) -> Progress {
  contents = io.read(@path()) catch io.Error { reason: :missing, .. } { return Progress() }
  decode(contents)
}

// Changes what's saved by now, while other runs wait, and returns the result once it's on the disk.
pub fn Slot.update(self, change: readonly fn(edit Progress)) -> Progress {
  claim if succeeds { io.update_private returned _ }

  (some(folder), some(list)) = (@folder, @list) else fail NoPlace {}
  io.make_folders(folder)
  var progress = Progress()
  io.update_private(@path(), wait: longest_wait, contents => {
    progress = if contents is some(saved) { decode(saved) } else { Progress() }
    change(edit progress)
    json.encode(Saved { list, progress }).into_bytes()
  })

  progress
}

// The name is a hash because a list's path can be longer than a file's name may be.
fn Slot.path(self) -> Path {
  (some(folder), some(list)) = (@folder, @list) else fail NoPlace {}
  "{folder}/{codec.hex(sha256.sha256(list))}.json"
}

fn decode(contents: [u8]) -> Progress { json.decode_saved<Saved>(contents).progress }
