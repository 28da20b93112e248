// Several copies of the program that want the same game.
import sim
import server/scenarios { check_concurrent, main_host, remove_file, start_command }
import /src/main { with_game }
import ./helpers {
  after_patting, anna_in_street, ask, expect_refusal, in_street, not_saved, replies, status_in,
  statuses, taken,
}

test "a game is in use for just as long as a copy is keeping it" with scenarios {
  with_game(() => {
    is_new = each(true, false)
    if not is_new { _ = replies("", ["save anna"]) }
    game = start_command(if is_new { "" } else { "anna" })
    for line in ["save anna", "street"] {
      _ = ask(game, line)
      expect_refusal("anna", "in use")
    }

    match each(0..3) {
      0 => game.signal(:kill)
      1 => game.close_input()
      else => _ = ask(game, "save bob")
    }

    expect replies("anna", ["look"]).ends_with("{in_street}\n\n")
  })
}

test "a name is taken while a copy is keeping it, even if its file has gone" with scenarios {
  with_game(() => {
    _ = ask(start_command(""), "save anna")
    remove_file("anna.save")
    expect replies("", ["save anna"]).starts_with(taken("anna"))
  })
}

test "of two copies that want one name at once, just one gets it" with scenarios {
  set_time_limit(120s)
  with_game(
    () => check_concurrent(
      "",
      "",
      reads: ["anna"],
      first_input: "street\nsave anna\n",
      second_input: "wait\nsave anna\n",
    )
  )
}

test "two copies that carry on with one game at once lose none of each other's steps"
    with scenarios {
  set_time_limit(120s)
  with_game(() => {
    _ = replies("", ["save anna"])
    check_concurrent(
      "anna",
      "anna",
      reads: ["anna"],
      busy: ["in use"],
      first_input: "wait\nwait\n",
      second_input: "wait 5\n",
    )
  })
}

test "a game that can't be locked opens, and is saved later unless another copy got in"
    with scenarios {
  with_game(() => {
    _ = replies("", ["save anna"])
    main_host().edit_disk(disk => disk.denied.push(".anna.save.lock"))
    game = start_command("anna")
    expect ask(game, "street").starts_with(not_saved)

    main_host().edit_disk(disk => disk.denied.clear())
    is_overtaken = each(false, true)
    if is_overtaken { _ = replies("anna", ["street", "pat major"]) }
    expect ask(game, "look").starts_with(not_saved) == is_overtaken
    expect status_in("anna.save") == if is_overtaken { after_patting } else { in_street }
  })
}

test "with the lock file removed, the first copy to save keeps the game" with scenarios {
  with_game(() => {
    first = anna_in_street()
    remove_file(".anna.save.lock")
    second = start_command("anna")
    expect not ask(second, "pat major").starts_with(not_saved)
    for line in [each("pat major", "wait 5"), "whistle"] {
      expect ask(first, line).starts_with(not_saved)
      expect status_in("anna.save") == after_patting
    }

    expect not ask(second, "whistle").starts_with(not_saved)
  })
}

test "of two copies that save at once with no lock file, just one does" with scenarios {
  set_time_limit(120s)
  with_game(() => {
    first = anna_in_street()
    remove_file(".anna.save.lock")
    second = start_command("anna")
    _ = ask(second, "look")
    operation = each(1..=40)
    (patting, waiting) = sim.pause_at_file_operation(
      operation,
      1s,
      () => ask(first, "pat major"),
      _ => ask(second, "wait 5"),
    )

    if operation == 40 { expect waiting is none }  // So no operation was left out.
    saved = statuses(patting + (waiting else "")).filter(((_, is_told)) => not is_told)
    expect saved.size == 1 and status_in("anna.save") == saved[0].0
  })
}
