// The folder that keeps the game's files from one run of the program to the next.
import file_details
import io
import json
import settings

// How long to wait for another copy of the game that's saving.
const lock_wait = 2s

// Whatever a file is to keep is waiting to be saved until this is `done`.
pub type Saving = done | due | failed

pub type Damage = malformed(json.Error) | impossible_lap | broken_link

// Like an io.Error, this has the file's whole path, so that the player can tell what to delete.
pub data Damaged { path: Text, damage: Damage }

pub Damaged is Shown {
  fn text(self) -> LogLine {
    match @damage {
      :malformed(e) => "{@path}: {e}"
      :impossible_lap => "{@path}: nobody could run its lap"
      :broken_link => "{@path}: it's a link to a file that doesn't exist"
    }
  }
}

pub fn damaged(file: Path, take damage: Damage) -> Damaged {
  Damaged { path: file.display(), damage }
}

pub fn path() -> Path {
  // A relative value would make the files depend on where the game is started.
  is_absolute = settings.text("XDG_STATE_HOME") is some(value) and value.starts_with("/")
  if is_absolute and settings.path("XDG_STATE_HOME/thirteen-strides") is some(named) {
    return named
  }

  settings.path("HOME/.local/state/thirteen-strides")
    else fail settings.invalid("HOME", "it isn't set")
}

// Returns none if nothing has been saved there.
pub fn read_file(file: Path) -> List<u8>? {
  // `io.read` would wait forever on a named pipe.
  opened = file_details.open_regular_file(file) catch io.Error { reason: :missing, .. } {
    if file_details.metadata(file, follow: false)?.kind == :link {
      fail damaged(file, :broken_link)
    }

    return none
  }

  opened.read_all()
}

// Replaces the file's contents with what `change` makes of them. If that fails, or the file can't
// be read, it's left as it is.
pub fn update_file(file: Path, change: readonly fn([u8]?) -> Text fails Damaged) {
  // `io.update` alone would take a broken link for a missing file, and write through it.
  _ = read_file(file)

  io.make_private_folders(path())
  io.update(file, wait: lock_wait, contents => change(contents).into_bytes())
}
