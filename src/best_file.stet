// The file that keeps the personal best from one run of the program to the next.
import json
import ./lap { Lap, personal_best }
import ./state_folder { damaged, read_file, update_file }

fn best_json() -> Path { "{state_folder.path()}/best.json" }

// A lap that nobody could have run counts as damage, since it might never be beaten.
fn decode(file: Path, contents: [u8]) -> Lap {
  saved = json.decode_saved<Lap>(contents) catch e { fail damaged(file, :malformed(e)) }
  if not saved.could_be_run() { fail damaged(file, :impossible_lap) }
  saved
}

// Returns none if no lap has been saved.
pub fn load() -> Lap? {
  claim if succeeds and result is some(best) { best.could_be_run() }

  file = best_json()
  decode(file, try read_file(file))
}

// Another copy of the game may have saved a faster lap since `load`, and then that one stays. A
// best that can't be read is left as it is.
pub fn save(finished: Lap) {
  file = best_json()
  update_file(file, contents => {
    earlier: Lap? = if contents is some(saved) { decode(file, saved) } else { none }
    json.encode(personal_best(earlier, finished))
  })
}
