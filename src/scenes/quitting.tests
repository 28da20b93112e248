// Quitting, and the end of input.
import server/scenarios { read_file_bytes, remove_file, set_disk_fault }
import /src/main { with_game }
import ./helpers {
  anna_in_street, ask, at_dawn, goodnight, in_street, last_words, move_bob_onto_anna, not_saved,
  replies, status_in, warning,
}

test "with nothing to lose, he quits at once" with scenarios {
  with_game(() => {
    lines: List<Text> = each(["look", "go to the church", "get the ball"], ["wait", "save", "wait"])
    expect replies("", lines + ["quit", "look"]).ends_with("]\n\n{goodnight}")
  })
}

test "quitting with a step unsaved has to be said twice running" with scenarios {
  with_game(() => {
    walk = replies("", ["street"])
    warned = "{warning}{in_street}\n\n"
    quit: Text = each("quit", "q", "exit")
    expect replies("", ["street", quit]) == walk + warned
    expect replies("", ["street", quit, "", " ", "q", "look"]) == walk + warned + goodnight
    between: Text = each("look", "dance", "save 9", "quit now", "...")
    expect replies("", ["street", quit, between, "q", "q"]).ends_with(warned + goodnight)
    expect replies("", ["street", quit, between, "q"]).count(warning) == 2
  })
}

test "a morning that he gave up is worth a warning too" with scenarios {
  with_game(() => { expect replies("", ["whistle", "quit"]).contains(warning) })
}

test "quitting warns of a step that couldn't be saved, and of nothing less" with scenarios {
  with_game(() => {
    _ = replies("", ["save anna"])
    set_disk_fault(:full)
    expect replies("anna", ["street", "quit", "quit"])
      .ends_with("{not_saved}{warning}{in_street}\n\n{not_saved}{goodnight}")
    expect replies("anna", ["get the ball", "quit"])
      .ends_with("{at_dawn}\n\n{not_saved}{goodnight}")
  })
}

test "quitting and the end of input make a missing file again" with scenarios {
  with_game(() => {
    game = anna_in_street()
    remove_file("anna.save")
    if each(true, false) {
      expect ask(game, "quit") == goodnight
    } else {
      expect last_words(game) == ""
    }

    expect status_in("anna.save") == in_street
  })
}

test "quitting warns if the file can't be made, or holds something else" with scenarios {
  with_game(() => {
    game = anna_in_street()
    if each(true, false) {
      _ = move_bob_onto_anna()
    } else {
      remove_file("anna.save")
      set_disk_fault(:full)
    }

    before = read_file_bytes("anna.save")
    expect ask(game, "quit") == "{not_saved}{warning}{in_street}\n\n"
    expect ask(game, "look").starts_with(not_saved)
    expect ask(game, "quit") == "{not_saved}{warning}{in_street}\n\n"
    expect ask(game, "quit") == not_saved + goodnight
    expect read_file_bytes("anna.save") == before
  })
}

test "the end of input owns up to a lost file, unless he has been told already" with scenarios {
  with_game(() => {
    game = anna_in_street()
    if each(true, false) { _ = move_bob_onto_anna() } else { remove_file("anna.save") }
    set_disk_fault(:full, optional: true)
    is_told = each(true, false)
    if is_told { _ = ask(game, "wait") }
    expect last_words(game) == if is_told { "" } else { "{not_saved}\n" }
  })
}
