// The whole truth about the morning. Nothing here knows what the postman remembers.
import /src/names { Place }
import /src/rule { Action, Rule }
import /src/situation { Change, Situation }
import ./country
import ./town

pub const rules: List<Rule> =
  ranked(town.rules() + country.rules() + Place.all.flat_map(place => anywhere(place)))

// Returns none if the action can't be done, in which case no time passes.
pub fn rule_for(now: Situation, action: Action) -> read Rule? {
  from constants

  rules.first_where(rule => rule.fits(now, action))
}

// The places that are one step away, dogs and gates permitting.
pub fn exits(from: Place) -> List<Place> {
  Place.all.filter(to => rules.any(rule => rule.place == from and rule.action == :go(to)))
}

fn ranked(take in_order: List<Rule>) -> List<Rule> {
  for rank, edit rule in in_order { rule.rank = rank }
  in_order
}

// Each place has its own copy, because waiting in one place says nothing about waiting in another.
fn anywhere(place: Place) -> List<Rule> {
  [
    Rule { place, action: :wait, outcome: :goes_on(Change {}) },
    Rule {
      place,
      action: :whistle,
      outcome: :cornered(:pickle),
      story: """
        Norris puts down the bag, puts two fingers in his mouth and gets it over with. Pickle can
        hear a whistle anywhere in the parish, and regards it as cancelling all agreements.
        """,
    },
  ]
}
