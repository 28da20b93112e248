// Starting the program and reading its input. These tests run the real main on a simulated machine,
// and so do those in scenes/, which cover saving and quitting.
import server/scenarios {
  becomes_true, main_host, read_file_bytes, run_command, start_command, write_file,
}
import ./save_format
import ./scenes/helpers { expect_refusal, replies }

pub fn with_game(scene: fn()) { scenarios.run(main, autostart: false, scene) }

test "each line is answered as it arrives, until the player quits" with scenarios {
  with_game(() => {
    process = start_command("")
    expect becomes_true(1s, () => process.stdout().ends_with("the post office, 3 biscuits]\n\n"))
    process.type_text("go to the high street\n")
    expect becomes_true(1s, () => process.stdout().contains("[Morning 1, 8:02, the High Street"))
    process.type_text("go to the green\r\n")
    expect becomes_true(1s, () => process.stdout().contains("[Morning 2, 8:00, the post office"))
    process.type_text("quit\nquit\n")
    expect process.wait_for_exit(1s) == 0
  })
}

test "bytes that aren't text are shrugged off, and the end of input ends the game" with scenarios {
  with_game(() => {
    result = run_command("", input: [0xff, 0, '\n', '\n', 'z'])
    expect result.exit_code == 0 and result.stderr == ""
    expect result.stdout.contains("can make nothing of that word")
    expect result.stdout.ends_with("[Morning 1, 8:01, the post office, 3 biscuits]\n\n")
  })
}

test "a blank line gets no reply, and nothing is read after \"quit\"" with scenarios {
  with_game(() => {
    opening = run_command("").stdout
    expect run_command("", input: "\n  \nquit\nlook\n").stdout
      == opening + "Norris goes back to bed. It will still be Tuesday.\n\n"
  })
}

test "it takes one name at most, and explains saving" with scenarios {
  with_game(() => {
    help = run_command("--help").stdout
    expect help.contains("usage") and help.contains("save NAME")
    expect run_command("", input: "help\n").stdout.contains("save NAME")
    _ = run_command("", input: "save anna\n")
    expect run_command("anna anna").exit_code == 2
  })
}

test "it won't start with a bad name, or a game that's missing or can't be read" with scenarios {
  with_game(() => {
    _ = replies("", ["save anna"])
    for name in ["''", "anna.save", "./anna", "'an na'", "9"] { expect_refusal(name, "A name is") }
    expect_refusal("bob", "missing")
    main_host().edit_disk(disk => disk.denied.push("anna.save"))
    expect_refusal("anna", "can't be read")
  })
}

test "it won't start with a file that's damaged, or isn't a saved game" with scenarios {
  with_game(() => {
    _ = replies("", ["street", "save anna"])
    good = read_file_bytes("anna.save") else panic("it wasn't saved")
    var changed = copy good
    changed[good.size / 2] ^= 1
    files: List<List<u8>> = [[], good[..good.size - 1], changed, "Dear Miss Pym,\n".bytes]
    for contents in files + [List.filled(save_format.max_bytes + 1, u8(0))] {
      write_file("anna.save", contents)
      expect_refusal("anna", "damaged")
    }

    write_file("bob.save/inside", good)
    expect_refusal("bob", "damaged")
  })
}
