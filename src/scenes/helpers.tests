// What the tests that run the real main have in common.
import server/scenarios {
  HostProcess, becomes_true, main_host, read_file_bytes, remove_file, run_command, start_command,
  write_file,
}
import /src/narration
import /src/save_format

pub const at_dawn = "[Morning 1, 8:00, the post office, 3 biscuits]"
pub const in_street = "[Morning 1, 8:02, the High Street, 3 biscuits]"
pub const after_patting = "[Morning 1, 8:03, the High Street, 3 biscuits]"
pub const not_saved = "(That couldn't be saved.)\n"
pub const goodnight = "Norris goes back to bed. It will still be Tuesday.\n\n"
pub const warning = "This game isn't saved. Type \"save\", or \"quit\" again to lose it.\n"

pub const bad_name = """
  A name is one word of up to 20 letters, digits or hyphens, and starts with a
  letter.
  """

pub fn saved_as(name: Str) -> Text { "Saved as \"{name}\", and it will save itself from now on." }

pub fn taken(name: Str) -> Text {
  "There's already a game called \"{name}\". Try another name."
}

// What a run prints after its opening.
pub fn replies(arguments: Str, lines: [Text]) -> Text {
  result = run_command(arguments, input: lines.map(line => "{line}\n").join(""))
  expect result.exit_code == 0 and result.stderr == ""
  result.stdout.cut_text("]\n\n").1 else panic("it has no status line")
}

pub fn expect_refusal(arguments: Str, words: Str) {
  files = main_host().edit_disk(disk => copy disk.files)
  result = run_command(arguments, input: "street\n")
  expect result.exit_code == 2 and result.stdout == "" and result.stderr.contains(words)
  expect main_host().edit_disk(disk => disk.files == files)
}

// Types a line into a running copy, and returns its reply.
pub fn ask(process: HostProcess, line: Str) -> Text {
  expect becomes_true(5s, () => process.stdout().ends_with("\n\n"))
  start = process.stdout().size
  process.type_text("{line}\n")
  expect becomes_true(5s, () => process.stdout()[start..].ends_with("\n\n"))
  process.stdout()[start..]
}

// Ends the input, and returns what's printed after that.
pub fn last_words(process: HostProcess) -> Text {
  start = process.stdout().size
  process.close_input()
  expect process.wait_for_exit(5s) == 0 and process.stderr() == ""
  process.stdout()[start..]
}

// Starts the game "anna", in which he has taken one step.
pub fn anna_in_street() -> HostProcess {
  game = start_command("")
  for line in ["street", "save anna"] { _ = ask(game, line) }
  game
}

// Moves another game onto anna.save, and returns its bytes.
pub fn move_bob_onto_anna() -> List<u8> {
  _ = replies("", ["wait 7", "save bob"])
  bobs = read_file_bytes("bob.save") else panic("it wasn't saved")
  remove_file("bob.save")
  write_file("anna.save", bobs)
  bobs
}

// The status line of the game that's in this file.
pub fn status_in(path: Str) -> Text? {
  narration.status((try save_format.decode(try read_file_bytes(path))).game)
}

// The status lines that were printed, each with whether its reply said that it couldn't be saved.
pub fn statuses(output: Str) -> List<(Text, Bool)> {
  var found = List<(Text, Bool)>(), is_told = false
  for line in output.lines() {
    if line == not_saved.trim() { is_told = true }
    if line.starts_with("[Morning") { found.push((line, replace(edit is_told, false))) }
  }

  found
}
