// The file that keeps the plan from one run of the program to the next.
import json
import ./plan { Plan }
import ./state_folder { damaged, read_file, update_file }

fn plan_json() -> Path { "{state_folder.path()}/plan.json" }

fn decode(file: Path, contents: [u8]) -> Plan {
  json.decode_saved<Plan>(contents) catch e { fail damaged(file, :malformed(e)) }
}

// Returns none if no plan has been saved.
pub fn load() -> Plan? {
  file = plan_json()
  decode(file, try read_file(file))
}

// The last save wins, but a plan that can't be read is left as it is.
pub fn save(planned: Plan) {
  file = plan_json()
  update_file(file, contents => {
    if contents is some(saved) { _ = decode(file, saved) }
    json.encode(planned)
  })
}
