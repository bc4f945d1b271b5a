// These tests run the real main on a fake terminal. Time is simulated, so waiting takes no time.
import file_details
import json
import sim
import tasks
import unix { InputMode, Stream }
import ./best_file
import ./helpers/headless { Game }
import ./helpers/machine {
  best_path, game_folder, gun, plan_path, play, put_file, screen_after, screen_after_change,
  screen_at, type_each_second, type_lap_at_270_ms_intervals, type_race, wait,
}
import ./helpers/running { Rhythm, taps_after_gaps }
import ./helpers/screen_checks { in_seconds, shows }
import ./lap { Lap }
import ./plan { Plan, starting_plan }
import ./plan_file

with machine

// These let the tests in other files reach main. The first returns the exit code.
pub fn run_game() -> u8 { main() }
pub fn saves_all_at_exit(game: App) -> Bool { save_at_exit(game) }

test "q quits, and the terminal is put back" {
  // If the q were lost, the program would rightly keep running.
  run_as_written()
  Stdin.after(1s, " ")
  Stdin.after(2s, "q")
  expect main() == 0 and Terminal.mode is :normal
  expect Stdout.out.contains("On your marks")
}

test "Ctrl-C isn't a success" {
  run_as_written()
  Stdin.after(1s, "\x03")
  expect main() == 130
}

test "the terminal is put back after SIGTERM" {
  run_as_written()  // If the signal were lost, the program would rightly keep running.
  Signals.after(1s, :term)
  _ = main()
  expect Terminal.mode is :normal and Signals.exit_signal == :term
}

test "it says so if there's no terminal" {
  Terminal.attached = false
  expect main() == 1 and Log.lines.any(line => line.contains("can't use the terminal"))
}

test "a saved best of 0.00 s gets a warning, and isn't shown as the time to beat" {
  run_as_written()
  split = `{"time":0,"strides":0,"lead":"left","clearance":"clean"}`
  Fs.files[best_path] =
    concat([`{"splits":[`, "{split},".repeat(9), split, `],"run_in":0,"time":0}`])
  Stdin.after(1s, "q")
  expect run_game() == 0 and not Stdout.out.contains("Personal best")
  expect Stdout.out.contains("Can't read your best: ")
  expect App.open(1).best.warning
    == "Can't read your best: \"{best_path}\": nobody could run its lap"
}

test "the game starts with a warning if the saved best is damaged" {
  run_as_written()
  put_file(best_path, "shopping list")
  Stdin.after(1s, "q")
  expect run_game() == 0 and Stdout.out.contains("Can't read your best")
  expect Fs.files[best_path] == "shopping list"
}

test "with a named pipe for a best, the title has a warning with its whole path" {
  run_as_written()
  put_in_place(:pipe)
  screen = screen_at(1s)
  expect screen.contains("to race")
  expect shows(screen, "Can't read your best: \"{best_path}\": it's a pipe")
}

test "with a named pipe for a best, a lap can be run, and quitting says why it isn't saved" {
  set_time_limit(120s)
  run_as_written()
  put_in_place(:pipe)
  type_lap_at_270_ms_intervals()
  Stdin.after(58s, "q")
  expect run_game() == 1 and Stdout.out.contains("A new personal best!")
  expect Log.lines.any(line => line.contains("isn't saved: \"{best_path}\": it's a pipe"))
  expect io.stat(best_path)?.kind == :pipe
}

test "the warning about a damaged best has its whole path, and the reason" {
  run_as_written()
  put_file(best_path, "junk")
  screen = screen_at(1s)
  expect shows(screen, "\"{best_path}\": must be JSON, but has a syntax error at byte 0")
}

table Obstacle   | reason: Str {
  pipe           | "it's a pipe"
  folder         | "it's a folder"
  link_to_pipe   | "it's a pipe"
  link_to_folder | "it's a folder"
  link_to_device | "it's a pipe, a socket or a device"
  link_to_junk   | "must be JSON"
  link_to_itself | "the path or the operation is invalid"
  broken_link    | "it's a link to a file that doesn't exist"
  junk           | "must be JSON"
  impossible_lap | "nobody could run its lap"
  forbidden      | "access is denied"
}

fn put_in_place(obstacle: Obstacle, file: Path = best_path) {
  other: Path = "{game_folder}/other"
  io.make_private_folders(game_folder)
  match obstacle {
    :pipe => file_details.make_pipe(file, 0o600)
    :folder => io.make_folders(file)
    :link_to_pipe => file_details.make_pipe(other, 0o600)
    :link_to_folder => io.make_folders(other)
    :link_to_device => file_details.make_symlink("/dev/null", file)
    :link_to_junk => io.save(other, "junk")
    :link_to_itself => file_details.make_symlink(file, file)
    :broken_link => file_details.make_symlink(other, file)
    :junk => io.save(file, "junk")
    :impossible_lap => io.save(file, json.encode(Lap { ..Rhythm.steady.lap(), run_in: 0 }))
    :forbidden => {
      io.save(file, json.encode(Rhythm.mashing.lap()))
      file_details.chmod(file, 0o200)
    }
  }

  if io.exists(other) { file_details.make_symlink(other, file) }
}

// Whatever a save could change: the names in the folder, what each is, and every file's contents.
fn disk_state() -> Text {
  entries = io.list(game_folder).map(entry => (entry.name, entry.stat.kind, entry.stat.inode))
  "{entries} {Fs.files}"
}

test "whatever can't be read, each warning has its whole path and why, and it's left untouched" {
  obstacle = each(Obstacle.all)
  put_in_place(obstacle)
  before = disk_state()
  trouble = "\"{best_path}\": {obstacle.reason}"
  expect App.open(1).best.warning.starts_with("Can't read your best: {trouble}")

  var refusal = ""
  best_file.save(Rhythm.brisk.lap()) catch e { refusal = "{e}" }
  expect refusal.starts_with(trouble) and disk_state() == before
}

test "whatever can't be read, and whenever it appears, a race starts" {
  run_as_written()
  (obstacle, is_there_first) = (each(Obstacle.all), each(true, false))
  if is_there_first { put_in_place(obstacle) }
  Stdin.after(1s, " ")
  screen = screen_after_change(1100ms, () => {
    if not is_there_first { put_in_place(obstacle) }
  })

  expect screen.contains("On your marks")
}

// Opens the plan, and makes it 18 to the first hurdle at a hard effort.
const edit_plan = "p\x1b[D\x1b[Dk"
const edited_plan = Plan { counts: [18, 13, 13, 13, 13, 13, 14, 14, 15, 15], effort: :hard }

test "a changed plan is saved on quitting from its screen, and is raced to the next time" {
  run_as_written()
  Stdin.after(1s, edit_plan)
  (key, code) = each(("q", 0), ("\x03", 130))
  Stdin.after(2s, key)
  expect run_game() == code
    and App.open(1).plan.current == edited_plan
    and Fs.files.keys() == [plan_path]

  Stdin.after(200ms, " ")
  screen = screen_at(1s)
  expect screen.contains("Call 18") and screen.contains("HARD")
}

test "a changed plan is saved after a signal" {
  run_as_written()
  Stdin.after(1s, edit_plan)
  Signals.after(2s, :term)
  _ = run_game()
  expect plan_file.load() == edited_plan
}

test "a plan is saved on leaving its screen, and not before, and a later save then wins" {
  run_as_written()
  Stdin.after(100ms, edit_plan)
  Stdin.after(1s, each("\x1b", " ", "\r", " \x1bp"))
  Stdin.after(3s, "q")
  (code, seen) = play(() => {
    wait(900ms)
    before = plan_file.load()
    wait(1s)
    after = plan_file.load()
    plan_file.save(starting_plan)
    (before, after)
  })

  expect code == 0 and seen == (none, edited_plan) and plan_file.load() == starting_plan
}

test "a window saves over another's plan only if its own has changed" {
  run_as_written()
  (keys, is_changed) = each(("p", false), ("pkd", false), (" ksa", false), ("pk", true))
  Stdin.after(1s, keys)
  Stdin.after(1500ms, "\x1b")
  _ = screen_after_change(2s, () => plan_file.save(edited_plan))
  expect plan_file.load()
    == if is_changed { Plan { ..starting_plan, effort: :hard } } else { edited_plan }
}

test "a plan that can't be read gets a warning, is left untouched, and fails only after an edit" {
  run_as_written()
  obstacle = each(Obstacle.all.filter(obstacle => obstacle is not :impossible_lap))
  put_in_place(obstacle, plan_path)
  before = disk_state()
  trouble = "\"{plan_path}\": {obstacle.reason}"
  expect App.open(1).plan.current == starting_plan and App.open(1).best.warning == ""
  expect App.open(1).plan.warning.starts_with("Can't read your plan: {trouble}")

  (keys, is_edited) = each(("p", false), (edit_plan, true), (edit_plan + " ", true))
  Stdin.after(1s, keys)
  Stdin.after(2s, "q")
  expect run_game() == u8(is_edited) and disk_state() == before
  expect Log.lines.any(line => line.contains("your plan isn't saved: {trouble}")) == is_edited
}

fn write_count_of_11() {
  io.make_private_folders(game_folder)
  io.save(plan_path, json.encode(starting_plan).replace("15]", "11]"))
}

test "a plan outside the limits and a damaged best each get their own warning" {
  run_as_written()
  write_count_of_11()
  put_in_place(:junk)
  screen = screen_at(1s)
  expect shows(screen, "Can't read your best: \"{best_path}\": must be JSON")
  expect shows(screen, "Can't read your plan: \"{plan_path}\": its counts must be 18 to 26")
}

test "whichever file can't be read, the other is saved, and each failure is reported" {
  set_time_limit(120s)
  run_as_written()
  (is_plan_bad, is_best_bad) = each((true, false), (false, true), (true, true))
  if is_plan_bad { write_count_of_11() }
  if is_best_bad { put_in_place(:junk) }
  Stdin.after(500ms, "p\x1b[C")
  type_lap_at_270_ms_intervals()
  Stdin.after(58s, "p\x1b[C")
  screen = screen_at(59s)
  expect screen.contains("< 22 >") and Stdout.out.contains("A new personal best!")

  for (name, is_bad) in [("plan", is_plan_bad), ("best", is_best_bad)] {
    expect screen.contains("Your {name} isn't saved") == is_bad
    expect Log.lines.any(line => line.contains("your {name} isn't saved")) == is_bad
  }

  expect App.open(1).plan.current.counts[0] == if is_plan_bad { 20 } else { 22 }
  expect App.open(1).best.lap?.time == if is_best_bad { none } else { 5165 }
}

test "a save that failed is tried again on quitting" {
  run_as_written()
  write_count_of_11()
  Stdin.after(100ms, edit_plan + "\x1b")
  screen = screen_after_change(1s, () => io.remove(plan_path))
  expect screen.contains("Your plan isn't saved") and plan_file.load() == edited_plan
}

// A FakeTerminal comes straight back from Ctrl-Z. Here the game stays stopped for `time_away`.
shared type Shell { time_away: Duration, mode: InputMode = :normal }

Shell is Terminal {
  fn is_terminal(self, _of: Stream) -> Bool { true }
  fn size(self, _of: Stream) -> Terminal.size { :ok(80, 24) }
  fn set_exit_sequence(self, _bytes: [u8]) {}
  fn redirect_output(self) -> Terminal.redirect_output { :done }
  fn restore_output(self) {}

  fn set_input_mode(edit self, mode: InputMode) -> Terminal.set_input_mode {
    if mode is :stopped { Timer.block_core(@time_away) }
    :done(replace(edit @mode, if mode is :stopped { :normal } else { mode }))
  }
}

// The ways for the game to stand still while time passes.
type Absence = ctrl_z | stop_signal | computer_asleep

// How much of that time the test's own clock counts. Like a real timer, it stops during sleep.
fn Absence.awake_for(self, length: Duration) -> Duration {
  if self is :computer_asleep { 0s } else { length }
}

// Like `screen_at`, but the game is away from `start`, for `length`.
fn screen_after_absence(time: Duration, way: Absence, start: Duration, length: Duration) -> Text {
  sim.set_max_delay(0ms)  // A task that's resumed late would move a key by a few milliseconds.
  if way is :ctrl_z { Stdin.after(start, "\x1a") }
  if way is not :computer_asleep { Signals.after(start + length, :cont) }
  with Terminal = Shell { time_away: length } {
    (screen, _) = tasks.all(
      () => screen_at(time),
      () => {
        wait(start)
        if way is :stop_signal { Timer.block_core(length) }
        if way is :computer_asleep { Process.time_asleep += length }
      },
    )
    screen
  }
}

test "after Ctrl-Z on your marks, the gun still goes" {
  run_as_written()
  Stdin.after(1s, " ")
  screen = screen_after_absence(11_110ms, :ctrl_z, start: 1100ms, length: 10s)
  expect screen.lines()[0].ends_with("4th      7.70") and screen.contains("GO!")
}

// Taps at 260 ms, but is away for most of the 10 s before the ninth tap. Returns the screen
// `delay` after the last tap that's made.
fn screen_after_break(way: Absence, taps: Size, delay: Duration) -> Text {
  (lap_taps, length) = (taps_after_gaps(number => if number == 9 { 10_000 } else { 260 }), 9800ms)
  var typed = copy lap_taps.first_items(taps)
  for edit tap in typed[8..] { tap.time -= (length - way.awake_for(length)).ms() }
  type_race(typed)

  (eighth, last) = (gun + 1ms * typed[7].time, gun + 1ms * typed[typed.size - 1].time)
  screen_after_absence(last + delay, way, start: eighth + 100ms, length)
}

test "however the game is suspended, the runner has stopped" {
  run_as_written()
  expect screen_after_break(each(Absence.all), taps: 9, delay: 10ms).contains("3.5 m/s")
}

test "however the game is suspended, that time counts in the lap that's saved" {
  set_time_limit(120s)
  run_as_written()
  screen = screen_after_break(each(Absence.all), taps: 999, delay: 2s)
  expect screen.contains("You finish 4th in 60.87") and best_file.load()?.time == 6087
}

// In hundredths of a second.
type SinceMarks = Int where 1 <= it <= 400
type TimeAway = Int where 1 <= it <= 360_000

test "the clock has the time that really passed" (way: Absence, left: SinceMarks, away: TimeAway) {
  set_time_limit(120s)
  run_as_written()
  (start, length) = (1s + 10ms * left, 10ms * away)
  Stdin.after(1s, " ")

  // Any key redraws the screen.
  time = start + way.awake_for(length) + 500ms
  Stdin.after(time, "x")
  top = copy screen_after_absence(time + 1ms, way, start, length).lines()[0]
  since_gun = max(start + length + 500ms - gun, 0s)
  expect top.ends_with(" {in_seconds(since_gun.ms() / 10)}")
}

// As a player would write it, so that a save would show even if it kept the plan.
const mistyped_plan = `{ "counts": [20, 13, 13, 13, 13, 14, 14, 15, 15, 21], "effort": "steady" }`
const repaired_text = mistyped_plan.replace("21", "16")

// Returns the screen at 2 s, in a game whose plan is mistyped until half a second in.
fn screen_after_repair() -> Text {
  put_file(plan_path, mistyped_plan)
  screen = screen_after_change(2s, () => put_file(plan_path, repaired_text))
  expect Stdout.out.contains("Can't read your plan")
  screen
}

test "a plan that's repaired at the title is the one that P shows, and that's then edited" {
  run_as_written()
  Stdin.after(1s, "p")
  Stdin.after(2050ms, "\x1b[C\x1b")
  screen = screen_after_repair()
  expect shows(screen, "10 16") and not screen.contains("plan.json")
  expect plan_file.load()?.counts == [21, 13, 13, 13, 13, 14, 14, 15, 15, 16]
}

test "a plan that's repaired is the one that's raced, from the title or an edited stand-in" {
  run_as_written()
  Stdin.after(100ms, each("", "p\x1b[C", "p\x1b[C\x1b"))
  Stdin.after(1s, " ")
  expect shows(screen_after_repair(), "20L 13L 13L 13L 13L 14R 14L 15L 15L 16R")
  expect Fs.files[plan_path] == repaired_text
}

test "a plan that's repaired while the stand-in is being edited is kept, and the warning goes" {
  run_as_written()
  Stdin.after(100ms, "p\x1b[C")
  Stdin.after(1s, "\x1b")
  screen = screen_after_repair()
  expect screen.contains("P to plan") and not screen.contains("plan.json")
  expect Fs.files[plan_path] == repaired_text
}

test "quitting leaves a repaired plan as it was written, and is a success" {
  run_as_written()
  put_file(plan_path, mistyped_plan)
  Stdin.after(100ms, "p\x1b[C" + each("", "\x1b", " "))
  Stdin.after(1s, "q")
  (code, _) = play(() => {
    wait(500ms)
    put_file(plan_path, repaired_text)
  })

  expect code == 0 and Fs.files[plan_path] == repaired_text
}

// What the player can leave at plan.json.
table PlanFile | text: Str?    | planned: Plan? {
  deleted      | none          | none
  mistyped     | mistyped_plan | none
  repaired     | repaired_text | Plan { counts: [20, 13, 13, 13, 13, 14, 14, 15, 15, 16], effort: :steady }
}

fn PlanFile.put(self) {
  io.remove(plan_path)
  if @text is some(text) { put_file(plan_path, text) }
}

type PlanMove = open | add | subtract | race | escape | put(PlanFile)

// NOTES.md's rules for the plan. `saved` is what the game has saved since the player put `file`.
type PlanModel {
  file: PlanFile,
  saved: Plan? = none,
  planned: Plan,
  unchanged: Plan?,
  is_stand_in: Bool,
  is_warned: Bool,
}

fn PlanModel.look(edit self) {
  if not @is_stand_in or @file is :mistyped { return }
  (@is_stand_in, @is_warned) = (false, false)
  if @file.planned is some(own) { (@planned, @unchanged) = (own, own) }
}

// Returns false if there's a change that can't be saved.
fn PlanModel.save(edit self) -> Bool {
  @look()
  if @planned == @unchanged { return true }
  @is_warned = @file is :mistyped
  @unchanged = if @is_warned { none } else { @planned }
  @saved = @unchanged
  not @is_warned
}

fn PlanModel.is_on_disk(self) -> Bool {
  due: Text? = if @saved is some(saved) { json.encode(saved) } else { @file.text }
  Fs.files.get(plan_path)?.utf8() == due
}

fn expect_plan_rules(first: PlanFile, moves: [PlanMove]) {
  first.put()
  (planned, is_bad) = (first.planned else starting_plan, first is :mistyped)
  var model = PlanModel {
    file: first,
    planned,
    unchanged: planned,
    is_stand_in: is_bad,
    is_warned: is_bad,
  }

  var game = Game.new()
  for move in moves {
    is_planning = game.state.screen is :planning(_)
    is_racing = game.state.screen is :racing(_)
    match move {
      :open => {
        _ = game.press("p")
        if not is_planning and not is_racing { model.look() }
      }
      :add | :subtract => {
        _ = game.press(if move is :add { "\x1b[C" } else { "\x1b[D" })
        if is_planning {
          model.planned.change_count(0, if move is :add { 1 } else { -1 })
        }
      }
      :race => {
        _ = game.press(" ")
        if not is_racing { model.look() }
      }
      :escape => _ = game.press("\x1b")
      :put(file) => {
        file.put()
        (model.file, model.saved) = (file, none)
      }
    }

    if is_planning and move is :race | :escape { _ = model.save() }
    expect game.state.plan.current == model.planned and model.is_on_disk()
    expect game.state.plan.warning.is_empty() != model.is_warned
    if game.state.screen is :racing(heat) { expect heat.calls == model.planned }
  }

  expect saves_all_at_exit(game.state) == model.save() and model.is_on_disk()
}

test "whenever plan.json changes, the plan follows the rules" (moves: [PlanMove; 12]) {
  run_as_written()
  for first in PlanFile.all { expect_plan_rules(first, moves) }
}

test "the plan follows the rules for any three moves after an edit to the stand-in" {
  set_time_limit(120s)
  run_as_written()
  moves: List<PlanMove> =
    [:open, :add, :race, :escape] + PlanFile.all.map(file => PlanMove.put(file))
  expect_plan_rules(:mistyped, [:open, :add, each(moves), each(moves), each(moves)])
}

const hard_plan_text = `{ "counts": [20, 13, 13, 13, 13, 14, 14, 15, 15, 16], "effort": "hard" }`

// Starts the game with a mistyped plan. `meanwhile` begins half a second in.
fn play_with_stand_in<E>(meanwhile: concurrent fn() fails E) -> u8 {
  put_file(plan_path, hard_plan_text.replace("16", "21"))
  (code, _) = play(() => {
    expect screen_after(500ms).contains("Can't read your plan")
    meanwhile()
  })

  code
}

test "a repaired plan is raced at its own effort, and is left byte for byte as it was written" {
  run_as_written()
  type_each_second([" ", "q"])
  code = play_with_stand_in(() => {
    put_file(plan_path, hard_plan_text)
    screen = screen_after(1s)
    expect shows(screen, "20L 13L 13L 13L 13L 14R 14L 15L 15L 16R") and screen.contains("HARD")
    expect screen.contains("(240 ms)") and screen.contains("Good for 18 strides")
  })

  expect code == 0 and Fs.files[plan_path] == hard_plan_text
}

test "a stand-in ends once its file is found to be gone, and then the last save wins" {
  run_as_written()
  type_each_second(["p", "\x1b", "p\x1b[C\x1b", "q"])
  edited = `{"counts":[21,13,13,13,13,13,14,14,15,15],"effort":"steady"}`
  code = play_with_stand_in(() => {
    io.remove(plan_path)
    screen = screen_after(1s)
    expect screen.contains("< 20 >") and not screen.contains("plan.json")

    put_file(plan_path, hard_plan_text)
    expect screen_after(1s).contains("P to plan") and Fs.files[plan_path] == hard_plan_text
    wait(1s)
    expect Fs.files[plan_path] == edited
  })

  expect code == 0 and Fs.files[plan_path] == edited
}

test "a plan that's damaged in a new way keeps its first warning until a save is tried" {
  run_as_written()
  type_each_second(["p", "\x1b[C\x1b", "q"])
  code = play_with_stand_in(() => {
    put_file(plan_path, "junk")
    opened = screen_after(1s)
    expect opened.contains("< 20 >") and shows(opened, "its counts must be 18 to 26")

    closed = screen_after(1s)
    expect closed.contains("Your plan isn't saved") and shows(closed, "must be JSON")
  })

  expect code == 1 and Fs.files[plan_path] == "junk"
}

fn resize_at(time: Duration, columns: Int, rows: Int) {
  Terminal.after(time, columns, rows)
  Signals.after(time, :winch)
}

test "the race goes on while the window is too small, and is centered in a large one" {
  run_as_written()
  sim.set_max_delay(0ms)
  Stdin.after(1s, " ")
  resize_at(gun, 40, 10)
  resize_at(gun + 5s, 100, 30)
  Stdin.after(gun + 6s, "q")
  _ = play(() => {
    expect screen_after(gun + 1s, 40, 10).contains("Enlarge to 80 x 24")

    // The game's name is one column into its first row.
    screen = screen_after(4s + 5ms, 100, 30)
    top = screen.lines()[3]
    expect top.starts_with(" ".repeat(10 + 1) + "THIRTEEN") and top.ends_with("4th      5.00")
    expect screen.contains("GO!")
  })
}

test "Alt with a running key gives up the race" {
  run_as_written()
  type_race(taps_after_gaps(_ => 260).first_items(8))
  Stdin.after(gun + 9 * 260ms, "\x1bf")
  Stdin.after(gun + 4s, "q")
  _ = play(() => {
    expect screen_after(gun + 8 * 260ms + 100ms).contains("Next 1/10")
    expect screen_after(260ms).contains("B  E  T  W  E  E  N")
  })
}
