// Giving a game a name, and its saving itself from then on.
import server/scenarios { main_host, read_file, start_command, write_file }
import /src/main { with_game }
import ./helpers { after_patting, ask, at_dawn, bad_name, in_street, saved_as, status_in, taken }

fn file_names() -> List<Text> { main_host().edit_disk(disk => disk.files.keys().sorted()) }

test "no file is touched until the game is saved, and then each line is" with scenarios {
  with_game(() => {
    game = start_command("")
    _ = ask(game, "street")
    expect file_names().is_empty()
    expect ask(game, "save Anna") == """
      Saved as "anna", and it will save itself from now on. To carry on another day,
      give that name when you start the program.
      {in_street}\n\n
      """
    expect status_in("anna.save") == in_street
    _ = ask(game, "pat major")
    expect status_in("anna.save") == after_patting
    expect ask(game, each("save", "save ANNA")).starts_with(saved_as("anna"))
  })
}

test "a line that changes nothing writes nothing" with scenarios {
  with_game(() => {
    game = start_command("")
    _ = ask(game, "save")
    changes = main_host().edit_disk(disk => disk.changes_tried)
    for line in ["look", "dance", "go to the church", "again", "quit"] { _ = ask(game, line) }
    expect main_host().edit_disk(disk => disk.changes_tried) == changes
  })
}

test "saving under a new name leaves the old file as it stands" with scenarios {
  with_game(() => {
    game = start_command("")
    expect ask(game, "save").starts_with(saved_as("norris"))
    _ = ask(game, "street")
    expect ask(game, "save take-2").starts_with(saved_as("take-2"))
    expect ask(game, "save norris") == "{taken("norris")}\n{in_street}\n\n"
    _ = ask(game, "pat major")
    expect status_in("norris.save") == in_street and status_in("take-2.save") == after_patting
  })
}

test "a bad name or somebody else's file is refused, and nothing changes" with scenarios {
  with_game(() => {
    write_file("anna.save", "Dear Miss Pym,\n")
    game = start_command("")
    expect ask(game, "save anna") == "{taken("anna")}\n{at_dawn}\n\n"
    for name in ["../anna", "my game", "2nd", "-a", "a_b", "é", "abcdefghijklmnopqrstu"] {
      expect ask(game, "save {name}") == "{bad_name}\n{at_dawn}\n\n"
    }

    _ = ask(game, "street")
    expect file_names() == ["anna.save"] and read_file("anna.save") == "Dear Miss Pym,\n"
  })
}
