// How things stand at one moment of the morning, and the ways to test and to change that.
import ./names { Fact, Place }

// Times are minutes after midnight.
pub const eight = 8 * 60
pub const nine = 9 * 60
pub const rocket_comes = eight + 28
pub const rocket_goes_home = eight + 40
pub const biscuit_ration = 3

pub type Minute = Int where eight <= it <= nine
pub type Biscuits = Int where 0 <= it <= biscuit_ration

// Everything that takes time takes at least a minute, so a search can work forward by the clock.
pub type Minutes = Int where 1 <= it <= nine - eight

const fact_count = Fact.all.size

// All of the world's state. The dogs have none of their own: where they are follows from this.
pub data Situation { minute: Minute, place: Place, biscuits: Biscuits, facts: [Bool; fact_count] }

// How every morning begins.
pub fn dawn() -> Situation {
  var facts = [false; fact_count]
  facts[Int(Fact.has_letter)] = true
  Situation { minute: eight, place: :office, biscuits: biscuit_ration, facts }
}

pub fn Situation.is_so(self, fact: Fact) -> Bool { @facts[Int(fact)] }

// One circumstance. A rule or a sight has a list of these, which `triggers` tests. A request for a
// shortcut is a list of them too, which `is_as_requested` tests.
pub type Condition =
  | at(Place)
  | so(Fact)
  | not_so(Fact)
  | biscuits(Int)  // at least this many
  | no_biscuits
  | from(Int)  // this minute or later
  | by(Int)    // this minute or earlier

pub fn Situation.meets(self, condition: Condition) -> Bool {
  match condition {
    :at(place) => @place == place
    :so(fact) => @is_so(fact)
    :not_so(fact) => not @is_so(fact)
    :biscuits(count) => @biscuits >= count
    :no_biscuits => @biscuits == 0
    :from(minute) => @minute >= minute
    :by(minute) => @minute <= minute
  }
}

// Whether a rule or a sight with these conditions applies. For a request, this would get Rocket
// wrong.
pub fn Situation.triggers(self, when: [Condition]) -> Bool {
  when.all(condition => @meets(condition))
}

// Whether this is what a request asks for. To a rule or a sight, `rocket_gone` is only whether he
// has run off after the ball. To a player, it's whether he's on the green, so the clock counts too.
pub fn Situation.is_as_requested(self, goal: [Condition]) -> Bool {
  goal.all(part => match part {
    :not_so(:rocket_gone) => @meets(part) and rocket_comes <= @minute < rocket_goes_home
    :so(:rocket_gone) => @meets(part) or @minute >= rocket_goes_home
    else => @meets(part)
  })
}

// The difference that a step makes.
pub data Change {
  minutes: Minutes = 1,
  to: Place? = none,
  sets: List<Fact> = [],
  clears: List<Fact> = [],
  costs_biscuit: Bool = false,
}

pub fn Situation.can_afford(self, change: Change) -> Bool {
  @biscuits > 0 or not change.costs_biscuit
}

// Returns none if nine o'clock would pass first.
pub fn Situation.after(self, change: Change) -> Situation? {
  require @can_afford(change)

  // It changes what it names, and nothing else.
  claim (result is none) == (@minute + change.minutes > nine)
  claim if result is some(next) {
    next.minute == @minute + change.minutes
      and next.place == (change.to else @place)
      and next.biscuits == @biscuits - (if change.costs_biscuit { 1 } else { 0 })
  }

  claim if result is some(next) {
    every fact: Fact {
      next.is_so(fact) == ((@is_so(fact) or change.sets.has(fact)) and not change.clears.has(fact))
    }
  }

  var next = self
  next.minute = try Minute.of(@minute + change.minutes)
  next.place = change.to else @place
  if change.costs_biscuit { next.biscuits -= 1 }
  for fact in change.sets { next.facts[Int(fact)] = true }
  for fact in change.clears { next.facts[Int(fact)] = false }
  next
}

// Such as "8:05".
pub fn clock(minute: Int) -> Text { "{minute / 60}:{(minute % 60).zero_pad(2)}" }

// Words that can follow a verb, such as "with the sausage" or "by 9:00".
pub fn Condition.phrase(self) -> Text {
  match self {
    :at(place) => "{place.preposition} {place.title}"
    :so(fact) => fact.so
    :not_so(fact) => fact.not_so
    :biscuits(count) => "with {count.with_noun("biscuit")}"
    :no_biscuits => "without biscuits"
    :from(minute) => "from {clock(minute)}"
    :by(minute) => "by {clock(minute)}"
  }
}

// Puts conditions into words, with the two ends of a span of time as one phrase.
pub fn describe(conditions: [Condition]) -> Text {
  var phrases = List<Text>()
  for at, condition in conditions {
    if condition is :by(last) and conditions.get(at - 1) is some(:from(first)) {
      phrases.pop()
      phrases.push(
        if first == last { "at {clock(last)}" } else { "from {clock(first)} to {clock(last)}" }
      )
    } else if conditions.get(at - 1) is some(previous) {
      phrases.push(phrase_after(previous, condition))
    } else {
      phrases.push(condition.phrase())
    }
  }

  phrases.join(" ")
}

// A second "with" in a row becomes "and", and a second "without" becomes "or".
fn phrase_after(previous: Condition, condition: Condition) -> Text {
  (before, phrase) = (previous.phrase(), condition.phrase())
  for (word, joint) in [("with ", "and "), ("without ", "or ")] {
    if before.starts_with(word) and phrase.strip_prefix(word) is some(rest) {
      return "{joint}{rest}"
    }
  }

  phrase
}
