// Saves that the disk refuses: what the player is told, and what is tried again.
import server/scenarios { main_host, read_file, read_file_bytes, set_disk_fault, start_command }
import /src/main { with_game }
import ./helpers {
  anna_in_street, ask, at_dawn, bad_name, goodnight, in_street, not_saved, saved_as, status_in,
}

fn unchanged(name: Str) -> Text {
  "{not_saved}Nothing has changed. Type \"save {name}\" to try again.\n"
}

const still_anna = "This game is still called \"anna\".\n"

test "every reply owns up, once, until a line does get saved" with scenarios {
  with_game(() => {
    game = start_command("")
    _ = ask(game, "save anna")
    set_disk_fault(each(:full, :error))
    expect ask(game, "street").starts_with("{not_saved}THE HIGH STREET\n")
    expect ask(game, "dance").starts_with("{not_saved}Norris can make nothing")
    expect ask(game, "\nsave 9") == "{not_saved}{bad_name}\n{in_street}\n\n"
    expect ask(game, "save") == "{not_saved}{in_street}\n\n"
    expect ask(game, "save bob") == "{unchanged("bob")}{still_anna}{in_street}\n\n"
    expect status_in("anna.save") == at_dawn

    set_disk_fault(:ok)
    expect not ask(game, each("look", "dance", "save 9", "save", "quit")).contains(not_saved)
    expect status_in("anna.save") == in_street
  })
}

test "a \"save\" that fails with nothing new to save changes no later reply" with scenarios {
  with_game(() => {
    game = start_command("")
    _ = ask(game, "save anna")
    look = ask(game, "look")
    set_disk_fault(:full)
    if each(true, false) {
      expect ask(game, "save") == "{not_saved}{at_dawn}\n\n"
    } else {
      expect ask(game, "save bob") == "{unchanged("bob")}{still_anna}{at_dawn}\n\n"
    }

    expect ask(game, "look") == look
  })
}

test "a game that couldn't be given a name isn't saved from then on" with scenarios {
  with_game(() => {
    game = start_command("")
    set_disk_fault(each(:full, :error))
    expect ask(game, "save anna") == "{unchanged("anna")}{at_dawn}\n\n"
    set_disk_fault(:ok)
    _ = ask(game, "street")
    expect read_file("anna.save") is none
    expect ask(game, "save").starts_with(saved_as("norris"))
  })
}

test "a save under a new name that fails says that nothing has changed" with scenarios {
  with_game(() => {
    game = anna_in_street()
    set_disk_fault(:full)
    expect ask(game, "save Bob") == """
      (That couldn't be saved.)
      Nothing has changed. Type "save bob" to try again.
      This game is still called "anna".
      {in_street}\n\n
      """
  })
}

test "any save that fails either mends itself, or says how things stand and what to type"
    with scenarios {
  set_time_limit(120s)
  with_game(() => {
    game = start_command("")
    called: Text? = each(none, "anna", "norris")
    if called is some(name) { _ = ask(game, "save {name}") }
    typed: Text? = each(none, "anna", "abcdefghijklmnopqrst")
    wanted = typed else called else "norris"
    passing = each(0..10)
    main_host().edit_disk(disk => disk.failing_changes.push(passing))
    reply = ask(game, "save {typed else ""}")
    main_host().edit_disk(disk => disk.failing_changes.clear())

    // The next step shows where the game is really being kept.
    expect not ask(game, "street").contains(not_saved)
    if status_in("{wanted}.save") == in_street {
      expect not reply.contains("Nothing has changed") and not reply.contains("still called")
      return
    }

    var told = unchanged(wanted)
    if called is some(name) {
      expect status_in("{name}.save") == in_street
      told.add("This game is still called \"{name}\".\n")
    }

    expect reply == "{told}{at_dawn}\n\n" and read_file_bytes("{wanted}.save") is none
    expect ask(game, "save {wanted}").starts_with("Saved as \"{wanted}\"")
  })
}

test "whichever change to the disk fails, he's told just when the file is as it was"
    with scenarios {
  with_game(() => {
    game = start_command("")
    line: Text = each("save anna", "street")
    if line == "street" { _ = ask(game, "save anna") }
    before = read_file_bytes("anna.save")
    passing = each(0..10)
    main_host().edit_disk(disk => disk.failing_changes.push(passing))
    is_told = ask(game, line).starts_with(not_saved)
    expect is_told == (read_file_bytes("anna.save") == before)

    main_host().edit_disk(disk => disk.failing_changes.clear())
    expect ask(game, "save anna").starts_with(saved_as("anna"))
  })
}

test "what a failed save leaves behind is never taken for somebody else's game" with scenarios {
  set_time_limit(120s)
  with_game(() => {
    game = anna_in_street()

    // One call fails, and then one of the next few, which may be undoing it or looking at the file.
    (first, second) = (each(0..40), each(0..8))
    main_host().edit_disk(disk => disk.failing_calls.extend([first, second]))
    for line in ["pat major", "wait"] { _ = ask(game, line) }
    main_host().edit_disk(disk => disk.failing_calls.clear())
    expect ask(game, "quit") == goodnight
    expect status_in("anna.save") == "[Morning 1, 8:04, the High Street, 3 biscuits]"
  })
}
