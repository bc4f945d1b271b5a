// The file that keeps the personal best from one run of the program to the next.
import io
import json
import settings
import ./lap { Lap, personal_best }

// How long to wait for another copy of the game that's saving.
const lock_wait = 2s

fn folder() -> Path {
  settings.path("XDG_STATE_HOME/thirteen-strides")
    else settings.path("HOME/.local/state/thirteen-strides")
    else fail settings.invalid("HOME", "it isn't set")
}

// Returns none if no lap has been saved.
pub fn load() -> Lap? {
  contents = io.read("{folder()}/best.json") catch io.Error { reason: :missing, .. } { return none }
  json.decode_saved<Lap>(contents)
}

// Another copy of the game may have saved a faster lap since `load`, and then that one stays. A
// file that can't be understood is left as it is.
pub fn save(finished: Lap) {
  home = folder()
  io.make_private_folders(home)
  io.update("{home}/best.json", wait: lock_wait, contents => {
    earlier: Lap? = if contents is some(saved) { json.decode_saved<Lap>(saved) } else { none }
    json.encode(personal_best(earlier, finished)).into_bytes()
  })
}
