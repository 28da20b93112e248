// The postman's weary account of a shortcut, whether it was a request or a retrace.
import ./game { Game, Turn }
import ./narration
import ./page { Page, series }
import ./shortcut { Journey }
import ./situation { Condition, clock, describe }

// What he set off to do.
pub type Errand = request(goal: List<Condition>) | retrace

// `game` is as the journey left it. The journey has at least one turn. `mood` picks his turns of
// phrase.
pub fn tell(edit page: Page, journey: Journey, errand: Errand, game: Game, mood: Int) {
  last = journey.turns[journey.turns.size - 1]

  // A step that went as it never has before isn't old news, so it's told in full.
  is_last_new = last.lesson.times == 1
  familiar = journey.turns[..journey.turns.size - if is_last_new { 1 } else { 0 }]
  if not familiar.is_empty() {
    page.say("Norris {sighs[mood % sighs.size]}, and {sources(familiar)}.")
    page.gap()
  }

  var speech = sentences(clauses(familiar))
  if is_last_new {
    speech.push("All I did next was {last.lesson.rule.action.command()}, same as ever, and...")
  } else if journey.is_surprised {
    speech.push("Same as ever. Only... hang on.")
  } else {
    reached = match errand {
      :request(goal) => describe(goal)
      :retrace => Condition.at(game.now.place).phrase()
    }

    speech.push("So here I am, {reached}. {grumbles[mood % grumbles.size]}")
  }

  page.say("'{speech.join(" ")}'")
  page.gap()
  if is_last_new {
    narration.turn(edit page, last, game)
  } else if journey.is_surprised {
    page.say(last.new_sights.map(sight => "{sight.text}").join(" "))
    page.say(narration.ways(game.now))
  } else {
    narration.scene(edit page, game.now)
  }

  if journey.is_surprised {
    page.gap()
    page.say(match errand {
      :request(_) => "(That was new, so the shortcut has stopped. \"again\" asks for it afresh.)"
      :retrace => "(That was new, so he has stopped retracing.)"
    })
  }
}

const sighs: List<Text> = ["sighs", "shuts his eyes", "hitches up the bag", "looks at his boots"]

const grumbles: List<Text> = [
  "I used to like dogs.",
  "I could do it in my sleep, if I ever got any.",
  "No, don't thank me. Nobody does.",
  "These boots are an hour old, and I've had them for weeks.",
  "And all of it at the flat rate.",
  "Fresh air, they said. Meet people.",
  "It's the variety that keeps me going.",
]

// Names the mornings that taught him these steps.
fn sources(turns: [Turn]) -> Text {
  mornings = Set.of(turns.map(turn => turn.lesson.first_morning)).keys().sorted()
  numbers = series(mornings.map(morning => "{morning}"))
  if mornings.size == 1 { "falls back on morning {numbers}" } else { "splices mornings {numbers}" }
}

const gaits: List<Text> = ["trudged", "plodded", "tramped", "traipsed", "slogged"]

// A repeated step, or a stretch of waiting or of plain walking, takes just one clause.
fn clauses(turns: [Turn]) -> List<Text> {
  runs = turns.chunks_by(turn => (turn.lesson.rule.action, turn.lesson.rule.recap[..]))
  lasts = runs.map(run => run[run.size - 1])

  // He complains of the one thing that he has done most, and no more.
  sorest =
    lasts.find_max_by(turn => if turn.lesson.rule.recap == "" { 0 } else { turn.lesson.times })
  var told = List<Text>(), walked = List<Text>(), walks = 0
  for at, turn in lasts {
    rule = turn.lesson.rule
    :standing(now) = turn.end else panic("a familiar step doesn't end the morning")
    next = lasts.get(at + 1)?.lesson.rule
    if rule.recap != "" {
      deed = repeated(rule.recap, runs[at].size)
      is_sore = sorest == at and turn.lesson.times > 2
      told.push(if is_sore { "{deed} (that's {turn.lesson.times} times now)" } else { deed })
    } else if rule.action == :wait {
      told.push("stood about until {clock(now.minute)}")
    } else if next is some(following) and following.action is :go(_) and following.recap == "" {
      walked.push_unique(now.place.title)
    } else {
      via = if walked.is_empty() { "" } else { " by way of {series(walked)}" }
      told.push("{gaits[walks % gaits.size]} to {now.place.title}{via}")
      walked.clear()
      walks += 1
    }
  }

  told
}

fn repeated(recap: Str, count: Int) -> Text {
  match count {
    1 => recap
    2 => "{recap} twice running"
    else => "{recap} {count} times running"
  }
}

const openers: List<Text> = ["I", "Then I", "I", "After that I"]

fn sentences(clauses: [Text]) -> List<Text> {
  var told = List<Text>()
  for three in clauses.chunks(3) {
    told.push("{openers[told.size % openers.size]} {series(three, ", and ")}.")
  }

  told
}
