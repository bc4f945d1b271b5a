// The file that keeps the personal best from one run of the program to the next.
import io
import json
import settings
import ./lap { Lap, personal_best }

// How long to wait for another copy of the game that's saving.
const lock_wait = 2s

type ImpossibleLap {}

ImpossibleLap is Shown {
  fn text(self) -> LogLine { "best.json has a lap that nobody could run" }
}

fn folder() -> Path {
  settings.path("XDG_STATE_HOME/thirteen-strides")
    else settings.path("HOME/.local/state/thirteen-strides")
    else fail settings.invalid("HOME", "it isn't set")
}

// A lap that nobody could have run counts as damage, since it might never be beaten.
fn decode(contents: [u8]) -> Lap {
  saved = json.decode_saved<Lap>(contents)
  if not saved.could_be_run() { fail ImpossibleLap {} }
  saved
}

// Returns none if no lap has been saved.
pub fn load() -> Lap? {
  claim if succeeds and result is some(best) { best.could_be_run() }

  contents = io.read("{folder()}/best.json") catch io.Error { reason: :missing, .. } { return none }
  decode(contents)
}

// Another copy of the game may have saved a faster lap since `load`, and then that one stays. A
// file that can't be understood is left as it is.
pub fn save(finished: Lap) {
  home = folder()
  io.make_private_folders(home)
  io.update("{home}/best.json", wait: lock_wait, contents => {
    earlier: Lap? = if contents is some(saved) { decode(saved) } else { none }
    json.encode(personal_best(earlier, finished)).into_bytes()
  })
}
