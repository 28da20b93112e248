// These tests run the real main on a simulated machine.
import server/scenarios { becomes_true, run_command, start_command }

fn with_game(scene: fn()) { scenarios.run(main, autostart: false, scene) }

test "each line is answered as it arrives, until the player quits" with scenarios {
  with_game(() => {
    process = start_command("")
    expect becomes_true(1s, () => process.stdout().ends_with("the post office, 3 biscuits]\n\n"))
    process.type_text("go to the high street\n")
    expect becomes_true(1s, () => process.stdout().contains("[Morning 1, 8:02, the High Street"))
    process.type_text("go to the green\r\n")
    expect becomes_true(1s, () => process.stdout().contains("[Morning 2, 8:00, the post office"))
    process.type_text("quit\n")
    expect process.wait_for_exit(1s) == 0
  })
}

test "bytes that aren't text are shrugged off, and the end of input ends the game" with scenarios {
  with_game(() => {
    result = run_command("", input: [0xff, 0, '\n', '\n', 'z'])
    expect result.exit_code == 0 and result.stderr == ""
    expect result.stdout.contains("can make nothing of that word")
    expect result.stdout.ends_with("[Morning 1, 8:01, the post office, 3 biscuits]\n\n")
  })
}

test "a blank line gets no reply, and nothing is read after \"quit\"" with scenarios {
  with_game(() => {
    opening = run_command("").stdout
    expect run_command("", input: "\n  \nquit\nlook\n").stdout
      == opening + "Norris goes back to bed. It will still be Tuesday.\n\n"
  })
}

test "it takes no arguments" with scenarios {
  with_game(() => {
    expect run_command("--help").stdout.contains("usage")
    expect run_command("file").exit_code == 2
  })
}
