// Carrying on with a saved game, however the program was stopped.
import random
import server/scenarios { power_loss, run_command }
import /src/main { with_game }
import /src/playing { obey_line, random_action, random_goal }
import /src/session { Session }
import /src/situation { describe }
import ./helpers { after_patting, at_dawn, in_street, replies, statuses }

const title = "ELEVEN DOGS, ONE MORNING\n\n"

test "carrying on begins with the title, a waking and a look" with scenarios {
  with_game(() => {
    look = replies("", ["street", "save anna", "look"]).cut_text("program.\n{in_street}\n\n").1
      else panic("it wasn't saved")
    expect run_command(each("anna", "ANNA")).stdout
      == "{title}Norris opens one eye. It is still Tuesday.\n\n{look}"
  })
}

test "wherever he breaks off, each later reply is the same" (seed: u32) with scenarios {
  set_time_limit(120s)
  var rng = random.new(seed), session = Session.new(), lines = List<Text>(), expected = ""
  asides: List<Text> = ["again", "steps", "notes", "dogs", "map", "bag", "whistle", "retrace"]
  for _ in 0..40 {
    line = match rng.below(8) {
      0 => "get {describe(random_goal(edit rng))}"
      1 =>
        "get to the {session.game.memory.places[rng.below(session.game.memory.places.size)].name}"
      2 | 3 => asides[rng.below(asides.size)]
      else => random_action(session.game, edit rng).command()
    }

    expected.add("{obey_line(edit session, line).join("\n")}\n\n")
    lines.push(line)
  }

  with_game(() => {
    _ = replies("", ["save anna"])
    var printed = ""
    for sitting in lines.chunks(1 + rng.below(12)) { printed.add(replies("anna", sitting)) }
    expect printed == expected
  })
}

test "a morning that's played over several nights can be retraced on another" with scenarios {
  with_game(() => {
    _ = replies("", ["street", "save anna", "pat major"])
    _ = replies("anna", ["feed pickle", "green", "alley", "wait"])
    _ = replies("anna", ["whistle"])
    expect replies("anna", ["retrace"]).ends_with("[Morning 3, 8:07, the green, 2 biscuits]\n\n")
  })
}

test "however it's stopped, the game opens with each step that was shown as saved" with scenarios {
  set_time_limit(120s)
  with_game(() => {
    is_new = each(true, false)
    if not is_new { _ = replies("", ["save anna"]) }
    input = "save anna\nstreet\npat major\nwhistle\n"
    course: List<Text> = [
      at_dawn,
      in_street,
      after_patting,
      "[Morning 2, 8:00, the post office, 3 biscuits]",
    ]
    output = simulate(() => run_command(if is_new { "" } else { "anna" }, input).stdout)
    if each(true, false) { power_loss() }

    result = run_command("anna")
    if is_new and not output.contains("Saved as") and result.stderr.contains("missing") { return }
    expect result.exit_code == 0
    reached = course.find(statuses(result.stdout)[0].0) else panic("he was never there")
    if is_new and not output.contains("Saved as") { return }
    for (status, is_told) in statuses(output) { expect is_told or course[..=reached].has(status) }
  })
}

test "what a game opens with outlasts a power cut, even if its saver was killed" with scenarios {
  set_time_limit(120s)
  with_game(() => {
    _ = replies("", ["save anna"])
    _ = simulate(() => run_command("anna", "street\n"))
    shown = run_command("anna")
    power_loss()
    expect shown.exit_code == 0 and run_command("anna") == shown
  })
}
