// A game's file that's removed or replaced while the game is being played.
import random
import sim
import server/scenarios {
  HostProcess, read_file, read_file_bytes, remove_file, set_disk_fault, start_command, write_file,
}
import /src/main { with_game }
import ./helpers {
  after_patting, anna_in_street, ask, goodnight, in_street, last_words, move_bob_onto_anna,
  not_saved, replies, saved_as, status_in, statuses, taken, warning,
}

test "a game whose file has been removed is saved again" with scenarios {
  with_game(() => {
    game = start_command("")
    _ = ask(game, "save anna")
    remove_file("anna.save")
    _ = ask(game, each("save", "street"))
    expect status_in("anna.save") is not none
  })
}

test "a game that's moved onto this one's file is left alone, and another name works"
    with scenarios {
  with_game(() => {
    game = anna_in_street()
    bobs = move_bob_onto_anna()
    expect ask(game, "pat major").starts_with("{not_saved}Major endures it")
    expect ask(game, each("save", "save anna")) == "{not_saved}{taken("anna")}\n{after_patting}\n\n"
    expect ask(game, "save carol").starts_with(saved_as("carol"))
    expect ask(game, "quit") == goodnight
    expect read_file_bytes("anna.save") == bobs and status_in("carol.save") == after_patting
  })
}

test "a file that's put back is saved to again" with scenarios {
  with_game(() => {
    game = anna_in_street()
    annas = read_file_bytes("anna.save") else panic("it wasn't saved")
    _ = move_bob_onto_anna()
    expect ask(game, "pat major").starts_with(not_saved)
    write_file("anna.save", annas)
    expect ask(game, "quit") == goodnight and status_in("anna.save") == after_patting
  })
}

test "a \"save\" that's overtaken by somebody else's file says that the name is taken"
    with scenarios {
  set_time_limit(120s)
  with_game(() => {
    game = anna_in_street()
    operation = each(1..=40)
    (reply, meddled) = sim.pause_at_file_operation(
      operation,
      1s,
      () => ask(game, "save"),
      _ => write_file("anna.save", "Dear Miss Pym,\n"),
    )

    if operation == 40 { expect meddled is none }  // So no operation was left out.

    // At the last moment, the change may be missed, and the save then goes ahead.
    if reply.starts_with(saved_as("anna")) { return }
    expect reply == "{not_saved}{taken("anna")}\n{in_street}\n\n"
    expect read_file("anna.save") == "Dear Miss Pym,\n"
  })
}

// A running copy of "anna", as the player sees it. `own` is the file as it last opened or saved it.
data Player { process: HostProcess, own: List<u8>?, status: Text, is_warned: Bool = false }

// Opens "anna" in another copy, which only gets in because the lock file is removed first.
fn another_player() -> Player? {
  status = try status_in("anna.save")
  remove_file(".anna.save.lock")
  process = start_command("anna")
  expect ask(process, "look").ends_with("{status}\n\n")
  Player { process, own: read_file_bytes("anna.save"), status }
}

// Types a line, or ends the input for none, and checks what that does to the file and what he's
// told. Returns whether the program has ended.
fn Player.type(edit self, line: Str?, is_disk_full: Bool) -> Bool {
  before = read_file_bytes("anna.save")
  is_foreign = before is not none and before != @own
  reply = if line is some(text) { ask(@process, text) } else { last_words(@process) }
  if statuses(reply).last() is some((status, _)) { @status = status }
  after = read_file_bytes("anna.save")
  if is_foreign or is_disk_full { expect after == before } else { @own = after else @own }

  is_kept = not is_foreign and status_in("anna.save") == @status
  if line is some("wait" | "save" | "quit") {
    expect is_kept or reply.starts_with(not_saved)
    if not is_foreign and not is_disk_full { expect is_kept and not reply.contains(not_saved) }
  }

  if line == "save" { expect reply.contains(taken("anna")) == is_foreign }
  if line == "quit" { expect reply.ends_with(goodnight) == (is_kept or @is_warned) }
  if line is none and before is none { expect is_kept == not is_disk_full }
  @is_warned = reply.contains(warning)
  line is none or reply.ends_with(goodnight)
}

test "whatever happens to the file, nobody else's is overwritten and no quit is a surprise" (
  seed: u32,
) with scenarios {
  set_time_limit(120s)
  var rng = random.new(seed), is_disk_full = false
  lines: List<Text?> = ["wait", "wait", "wait", "look", "save", "quit", "quit", none]
  with_game(() => {
    _ = replies("", ["save anna"])
    var players = [another_player() else panic("it wasn't saved")].list()
    for turn in 0..24 {
      set_disk_fault(:ok, optional: true)
      match rng.below(12) {
        0 | 1 => if read_file_bytes("anna.save") is not none { remove_file("anna.save") }
        2 => write_file("anna.save", "Dear Miss Pym,\n".first_bytes(rng.below(3)))
        3 => {
          _ = replies("", ["street", "wait {turn + 1}", "save bob{turn}"])
          write_file("anna.save", read_file_bytes("bob{turn}.save") else panic("it wasn't saved"))
        }
        4 | 5 => if another_player() is some(player) { players.push(player) }
        6 => is_disk_full = not is_disk_full
        else => {}
      }

      if players.is_empty() { continue }
      if is_disk_full { set_disk_fault(:full, optional: true) }
      at = rng.below(players.size)
      if players[at].type(lines[rng.below(lines.size)], is_disk_full) { _ = players.remove(at) }
    }
  })
}
