// These tests run the real main on a simulated machine.
import random
import sim
import server/scenarios {
  HostProcess, becomes_true, check_concurrent, main_host, read_file, read_file_bytes, remove_file,
  run_command, set_disk_fault, start_command, write_file,
}
import ./save_format
import ./scenes/helpers {
  after_patting, anna_in_street, ask, expect_refusal, goodnight, in_street, last_words,
  move_bob_onto_anna, not_saved, replies, saved_as, status_in, statuses, taken, warning,
}

pub fn with_game(scene: fn()) { scenarios.run(main, autostart: false, scene) }

test "each line is answered as it arrives, until the player quits" with scenarios {
  with_game(() => {
    process = start_command("")
    expect becomes_true(1s, () => process.stdout().ends_with("the post office, 3 biscuits]\n\n"))
    process.type_text("go to the high street\n")
    expect becomes_true(1s, () => process.stdout().contains("[Morning 1, 8:02, the High Street"))
    process.type_text("go to the green\r\n")
    expect becomes_true(1s, () => process.stdout().contains("[Morning 2, 8:00, the post office"))
    process.type_text("quit\nquit\n")
    expect process.wait_for_exit(1s) == 0
  })
}

test "bytes that aren't text are shrugged off, and the end of input ends the game" with scenarios {
  with_game(() => {
    result = run_command("", input: [0xff, 0, '\n', '\n', 'z'])
    expect result.exit_code == 0 and result.stderr == ""
    expect result.stdout.contains("can make nothing of that word")
    expect result.stdout.ends_with("[Morning 1, 8:01, the post office, 3 biscuits]\n\n")
  })
}

test "a blank line gets no reply, and nothing is read after \"quit\"" with scenarios {
  with_game(() => {
    opening = run_command("").stdout
    expect run_command("", input: "\n  \nquit\nlook\n").stdout
      == opening + "Norris goes back to bed. It will still be Tuesday.\n\n"
  })
}

test "it takes one name at most, and explains saving" with scenarios {
  with_game(() => {
    help = run_command("--help").stdout
    expect help.contains("usage") and help.contains("save NAME")
    expect run_command("", input: "help\n").stdout.contains("save NAME")
    _ = run_command("", input: "save anna\n")
    expect run_command("anna anna").exit_code == 2
  })
}

test "a game whose file has been removed is saved again" with scenarios {
  with_game(() => {
    game = start_command("")
    _ = ask(game, "save anna")
    remove_file("anna.save")
    _ = ask(game, each("save", "street"))
    expect status_in("anna.save") is not none
  })
}

test "it won't start with a bad name, or a game that's missing or can't be read" with scenarios {
  with_game(() => {
    _ = replies("", ["save anna"])
    for name in ["''", "anna.save", "./anna", "'an na'", "9"] { expect_refusal(name, "A name is") }
    expect_refusal("bob", "missing")
    main_host().edit_disk(disk => disk.denied.push("anna.save"))
    expect_refusal("anna", "can't be read")
  })
}

test "it won't start with a file that's damaged, or isn't a saved game" with scenarios {
  with_game(() => {
    _ = replies("", ["street", "save anna"])
    good = read_file_bytes("anna.save") else panic("it wasn't saved")
    var changed = copy good
    changed[good.size / 2] ^= 1
    files: List<List<u8>> = [[], good[..good.size - 1], changed, "Dear Miss Pym,\n".bytes]
    for contents in files + [List.filled(save_format.max_bytes + 1, u8(0))] {
      write_file("anna.save", contents)
      expect_refusal("anna", "damaged")
    }

    write_file("bob.save/inside", good)
    expect_refusal("bob", "damaged")
  })
}

test "a game is in use for just as long as a copy is keeping it" with scenarios {
  with_game(() => {
    is_new = each(true, false)
    if not is_new { _ = replies("", ["save anna"]) }
    game = start_command(if is_new { "" } else { "anna" })
    for line in ["save anna", "street"] {
      _ = ask(game, line)
      expect_refusal("anna", "in use")
    }

    match each(0..3) {
      0 => game.signal(:kill)
      1 => game.close_input()
      else => _ = ask(game, "save bob")
    }

    expect replies("anna", ["look"]).ends_with("{in_street}\n\n")
  })
}

test "a name is taken while a copy is keeping it, even if its file has gone" with scenarios {
  with_game(() => {
    _ = ask(start_command(""), "save anna")
    remove_file("anna.save")
    expect replies("", ["save anna"]).starts_with(taken("anna"))
  })
}

test "of two copies that want one name at once, just one gets it" with scenarios {
  set_time_limit(120s)
  with_game(
    () => check_concurrent(
      "",
      "",
      reads: ["anna"],
      first_input: "street\nsave anna\n",
      second_input: "wait\nsave anna\n",
    )
  )
}

test "two copies that carry on with one game at once lose none of each other's steps"
    with scenarios {
  set_time_limit(120s)
  with_game(() => {
    _ = replies("", ["save anna"])
    check_concurrent(
      "anna",
      "anna",
      reads: ["anna"],
      busy: ["in use"],
      first_input: "wait\nwait\n",
      second_input: "wait 5\n",
    )
  })
}

test "a game that can't be locked opens, and is saved later unless another copy got in"
    with scenarios {
  with_game(() => {
    _ = replies("", ["save anna"])
    main_host().edit_disk(disk => disk.denied.push(".anna.save.lock"))
    game = start_command("anna")
    expect ask(game, "street").starts_with(not_saved)

    main_host().edit_disk(disk => disk.denied.clear())
    is_overtaken = each(false, true)
    if is_overtaken { _ = replies("anna", ["street", "pat major"]) }
    expect ask(game, "look").starts_with(not_saved) == is_overtaken
    expect status_in("anna.save") == if is_overtaken { after_patting } else { in_street }
  })
}

test "a game that's moved onto this one's file is left alone, and another name works"
    with scenarios {
  with_game(() => {
    game = anna_in_street()
    bobs = move_bob_onto_anna()
    expect ask(game, "pat major").starts_with("{not_saved}Major endures it")
    expect ask(game, each("save", "save anna")) == "{not_saved}{taken("anna")}\n{after_patting}\n\n"
    expect ask(game, "save carol").starts_with(saved_as("carol"))
    expect ask(game, "quit") == goodnight
    expect read_file_bytes("anna.save") == bobs and status_in("carol.save") == after_patting
  })
}

test "with the lock file removed, the first copy to save keeps the game" with scenarios {
  with_game(() => {
    first = anna_in_street()
    remove_file(".anna.save.lock")
    second = start_command("anna")
    expect not ask(second, "pat major").starts_with(not_saved)
    for line in [each("pat major", "wait 5"), "whistle"] {
      expect ask(first, line).starts_with(not_saved)
      expect status_in("anna.save") == after_patting
    }

    expect not ask(second, "whistle").starts_with(not_saved)
  })
}

test "a file that's put back is saved to again" with scenarios {
  with_game(() => {
    game = anna_in_street()
    annas = read_file_bytes("anna.save") else panic("it wasn't saved")
    _ = move_bob_onto_anna()
    expect ask(game, "pat major").starts_with(not_saved)
    write_file("anna.save", annas)
    expect ask(game, "quit") == goodnight and status_in("anna.save") == after_patting
  })
}

test "of two copies that save at once with no lock file, just one does" with scenarios {
  set_time_limit(120s)
  with_game(() => {
    first = anna_in_street()
    remove_file(".anna.save.lock")
    second = start_command("anna")
    _ = ask(second, "look")
    operation = each(1..=40)
    (patting, waiting) = sim.pause_at_file_operation(
      operation,
      1s,
      () => ask(first, "pat major"),
      _ => ask(second, "wait 5"),
    )

    if operation == 40 { expect waiting is none }  // So no operation was left out.
    saved = statuses(patting + (waiting else "")).filter(((_, is_told)) => not is_told)
    expect saved.size == 1 and status_in("anna.save") == saved[0].0
  })
}

// A running copy of "anna", as the player sees it. `own` is the file as it last opened or saved it.
data Player { process: HostProcess, own: List<u8>?, status: Text, is_warned: Bool = false }

// Opens "anna" in another copy, which only gets in because the lock file is removed first.
fn another_player() -> Player? {
  status = try status_in("anna.save")
  remove_file(".anna.save.lock")
  process = start_command("anna")
  expect ask(process, "look").ends_with("{status}\n\n")
  Player { process, own: read_file_bytes("anna.save"), status }
}

// Types a line, or ends the input for none, and checks what that does to the file and what he's
// told. Returns whether the program has ended.
fn Player.type(edit self, line: Str?, is_disk_full: Bool) -> Bool {
  before = read_file_bytes("anna.save")
  is_foreign = before is not none and before != @own
  reply = if line is some(text) { ask(@process, text) } else { last_words(@process) }
  if statuses(reply).last() is some((status, _)) { @status = status }
  after = read_file_bytes("anna.save")
  if is_foreign or is_disk_full { expect after == before } else { @own = after else @own }

  is_kept = not is_foreign and status_in("anna.save") == @status
  if line is some("wait" | "save" | "quit") {
    expect is_kept or reply.starts_with(not_saved)
    if not is_foreign and not is_disk_full { expect is_kept and not reply.contains(not_saved) }
  }

  if line == "save" { expect reply.contains(taken("anna")) == is_foreign }
  if line == "quit" { expect reply.ends_with(goodnight) == (is_kept or @is_warned) }
  if line is none and before is none { expect is_kept == not is_disk_full }
  @is_warned = reply.contains(warning)
  line is none or reply.ends_with(goodnight)
}

test "whatever happens to the file, nobody else's is overwritten and no quit is a surprise" (
  seed: u32,
) with scenarios {
  set_time_limit(120s)
  var rng = random.new(seed), is_disk_full = false
  lines: List<Text?> = ["wait", "wait", "wait", "look", "save", "quit", "quit", none]
  with_game(() => {
    _ = replies("", ["save anna"])
    var players = [another_player() else panic("it wasn't saved")].list()
    for turn in 0..24 {
      set_disk_fault(:ok, optional: true)
      match rng.below(12) {
        0 | 1 => if read_file_bytes("anna.save") is not none { remove_file("anna.save") }
        2 => write_file("anna.save", "Dear Miss Pym,\n".first_bytes(rng.below(3)))
        3 => {
          _ = replies("", ["street", "wait {turn + 1}", "save bob{turn}"])
          write_file("anna.save", read_file_bytes("bob{turn}.save") else panic("it wasn't saved"))
        }
        4 | 5 => if another_player() is some(player) { players.push(player) }
        6 => is_disk_full = not is_disk_full
        else => {}
      }

      if players.is_empty() { continue }
      if is_disk_full { set_disk_fault(:full, optional: true) }
      at = rng.below(players.size)
      if players[at].type(lines[rng.below(lines.size)], is_disk_full) { _ = players.remove(at) }
    }
  })
}

test "a \"save\" that's overtaken by somebody else's file says that the name is taken"
    with scenarios {
  set_time_limit(120s)
  with_game(() => {
    game = anna_in_street()
    operation = each(1..=40)
    (reply, meddled) = sim.pause_at_file_operation(
      operation,
      1s,
      () => ask(game, "save"),
      _ => write_file("anna.save", "Dear Miss Pym,\n"),
    )

    if operation == 40 { expect meddled is none }  // So no operation was left out.

    // At the last moment, the change may be missed, and the save then goes ahead.
    if reply.starts_with(saved_as("anna")) { return }
    expect reply == "{not_saved}{taken("anna")}\n{in_street}\n\n"
    expect read_file("anna.save") == "Dear Miss Pym,\n"
  })
}
