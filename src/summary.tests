import random
import ./playing { game_after, random_action, to_church, to_green, waits }
import ./rule { Action }

// Each ends where there's a step that can be repeated.
const starts: List<List<Action>> = [
  [:go(:street)],
  to_green + to_church,
  [Action.go(:street)] + waits(18) + [:go(:butchers), :go(:alley)],
]

// The rest of a morning, in which he often takes the same step again, or goes straight back.
fn fidget(edit game: Game, edit rng: random.Rng) -> List<Turn> {
  var turns = List<Turn>()
  for _ in 0..rng.below(30) {
    var action = random_action(game, edit rng)
    if turns.last() is some(last) and rng.below(3) > 0 {
      action = if last.before.place == game.now.place {
        last.lesson.rule.action
      } else {
        :go(last.before.place)
      }
    }

    turn = game.act(action) else continue
    if turn.end is not :standing(_) { break }
    turns.push(turn)
  }

  turns
}

// The words of a clause without its counts, and how many steps it stands for.
fn read_clause(clause: Str) -> (Text, Int) {
  words = clause.cut_text(" (that's ").0
  if words.strip_suffix(" twice running") is some(once) { return (once, 2) }
  counted = words.strip_suffix(" times running") else return (words, 1)
  (once, digits) = counted.cut_last(' ')
  count = digits?.to_int() else panic("a count comes before \"times running\"")
  expect count > 2
  (once, count)
}

fn is_walk(clause: Str) -> Bool { gaits.any(gait => clause.starts_with(gait)) }

test "a summary tells each deed as often as he did it, and never twice in a row" (seed: u32) {
  var rng = random.new(seed), game = game_after(each(starts))
  turns = fidget(edit game, edit rng)
  deeds = turns.filter(turn => turn.lesson.rule.recap != "")
  told = clauses(turns)

  var heard = List<Text>(), previous = ""
  for clause in told {
    (words, count) = read_clause(clause)
    expect words != previous
    previous = words
    if not is_walk(words) and not words.starts_with("stood about") { heard.grow_by(count, words) }
  }

  expect heard == deeds.map(turn => turn.lesson.rule.recap)

  // He complains once, of whatever he has done most.
  most = deeds.map(turn => turn.lesson.times).max() else 0
  complaints = told.filter(clause => clause.contains("that's"))
  expect complaints.size == if most > 2 { 1 } else { 0 }
  for clause in complaints {
    expect clause.ends_with(" (that's {most} times now)")
    expect deeds.any(
      turn => turn.lesson.times == most and clause.starts_with(turn.lesson.rule.recap)
    )
  }
}

test "a walk names each place on the way once, in the order first passed" (seed: u32) {
  var rng = random.new(seed), game = game_after(each(starts))
  turns = fidget(edit game, edit rng)
  stops = turns.map(turn => if turn.lesson.rule.recap == "" {
    turn.lesson.rule.destination()
  } else {
    none
  })

  walks = stops.split_where(stop => stop is none).filter(walk => not walk.is_empty())
  told = clauses(turns).filter(clause => is_walk(clause))
  expect told.size == walks.size
  for at, walk in walks {
    titles = walk.filter_map(stop => stop.map(place => "{place.title}"))
    passed = Set.of(titles[..titles.size - 1]).keys()
    (to, via) = told[at].cut_text(" by way of ")
    expect to.ends_with(" to {titles[titles.size - 1]}") and (via else "") == series(passed)
  }
}
