// The file that keeps the personal best from one run of the program to the next.
import file_details
import io
import json
import settings
import ./lap { Lap, personal_best }

// How long to wait for another copy of the game that's saving.
const lock_wait = 2s

type Damage = malformed(json.Error) | impossible_lap | broken_link

// Like an io.Error, this has the file's whole path, so that the player can tell what to delete.
type Damaged { path: Text, damage: Damage }

Damaged is Shown {
  fn text(self) -> LogLine {
    match @damage {
      :malformed(e) => "{@path}: {e}"
      :impossible_lap => "{@path}: nobody could run its lap"
      :broken_link => "{@path}: it's a link to a file that doesn't exist"
    }
  }
}

fn damaged(file: Path, take damage: Damage) -> Damaged { Damaged { path: file.display(), damage } }

fn folder() -> Path {
  // A relative value would make the best depend on where the game is started.
  is_absolute = settings.text("XDG_STATE_HOME") is some(value) and value.starts_with("/")
  if is_absolute and settings.path("XDG_STATE_HOME/thirteen-strides") is some(named) {
    return named
  }

  settings.path("HOME/.local/state/thirteen-strides")
    else fail settings.invalid("HOME", "it isn't set")
}

// A lap that nobody could have run counts as damage, since it might never be beaten.
fn decode(file: Path, contents: [u8]) -> Lap {
  saved = json.decode_saved<Lap>(contents) catch e { fail damaged(file, :malformed(e)) }
  if not saved.could_be_run() { fail damaged(file, :impossible_lap) }
  saved
}

// Returns none if no lap has been saved.
pub fn load() -> Lap? {
  claim if succeeds and result is some(best) { best.could_be_run() }

  file: Path = "{folder()}/best.json"

  // `io.read` would wait forever on a named pipe.
  opened = file_details.open_regular_file(file) catch io.Error { reason: :missing, .. } {
    if file_details.metadata(file, follow: false)?.kind == :link {
      fail damaged(file, :broken_link)
    }

    return none
  }

  decode(file, opened.read_all())
}

// Another copy of the game may have saved a faster lap since `load`, and then that one stays. A
// best that can't be read is left as it is.
pub fn save(finished: Lap) {
  // `io.update` alone would take a broken link for a missing file, and write through it.
  _ = load()

  home = folder()
  file: Path = "{home}/best.json"
  io.make_private_folders(home)
  io.update(file, wait: lock_wait, contents => {
    earlier: Lap? = if contents is some(saved) { decode(file, saved) } else { none }
    json.encode(personal_best(earlier, finished)).into_bytes()
  })
}
