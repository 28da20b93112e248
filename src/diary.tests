// A plain record of all that has happened, kept apart from the postman's own memory. It's the model
// for other modules' tests, so it never reads `game.memory`.
import random
import ./game { Game }
import ./names { Dog }
import ./playing { random_action }
import ./rule { Action, Rule, Sight }
import ./situation { Condition, Situation }
import ./village/scenery
import ./village/village

pub data Diary {
  game: Game,
  lived: List<Rule> = [],
  seen: List<Sight> = [],

  // The rank of a rule, and a dog that was there.
  watched: Set<(Int, Dog)> = Set(),

  // Every step of every morning that has ended, and of this one.
  mornings: List<List<Entry>> = [],
  today: List<Entry> = [],
}

pub data Entry { stood: Situation, action: Action }

pub fn Diary.new() -> Diary { Diary { game: Game.new() } }

// Takes a step by hand, and returns whether anything about it was new.
pub fn Diary.type(edit self, action: Action) -> Bool {
  rule = village.rule_for(@game.now, action) else panic("he can't {action.command()}")
  known = @lived.size + @seen.size
  for sight in scenery.in_view(@game.now) {
    if sight.dog is some(dog) { @watched.add((rule.rank, dog)) }
  }

  @today.push(Entry { stood: @game.now, action })
  if @game.act(action)?.end is some(:cornered(_)) { @mornings.push(replace(edit @today, [])) }
  @lived.push_unique(rule)
  for sight in scenery.in_view(@game.now) { @seen.push_unique(sight) }
  @lived.size + @seen.size > known
}

pub fn Diary.wander(edit self, steps: Int, edit rng: random.Rng) {
  for _ in 0..steps { _ = @type(random_action(@game, edit rng)) }
}

// Where this would leave him, if it's a step that README.md counts as already experienced.
pub fn Diary.expects(self, now: Situation, action: Action) -> Situation? {
  rule = try @lived.filter(rule => rule.fits(now, action)).min_by(rule => rule.rank)
  :goes_on(change) = rule.outcome else return none
  for sight in @seen {
    if sight.is_in_view(now) and sight.dog is some(dog) and not @watched.has((rule.rank, dog)) {
      return none
    }
  }

  now.after(change)
}

// The latest morning on which he was cornered, passing over those that he gave up.
pub fn Diary.last_cornering(self) -> read List<Entry>? {
  @mornings.last_where(morning => morning.last()?.action != :whistle)
}

// What NOTES.md says that a request means.
pub fn is_as_asked(now: Situation, goal: [Condition]) -> Bool {
  has_run_off = now.is_so(:rocket_gone)
  for part in goal {
    is_met = match part {
      :not_so(:rocket_gone) => now.minute is 508..=519 and not has_run_off
      :so(:rocket_gone) => has_run_off or now.minute >= 520
      else => now.meets(part)
    }

    if not is_met { return false }
  }

  true
}
