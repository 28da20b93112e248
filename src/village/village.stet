// The whole truth about the morning. Nothing here knows what the postman remembers.
import /src/names { Gate, Place }
import /src/rule { Action, Rule }
import /src/situation { Change, Situation }
import ./country
import ./town

pub const rules: List<Rule> =
  ranked(town.rules() + country.rules() + Place.all.flat_map(place => anywhere(place)))

// Returns none if the action can't be done, in which case no time passes.
pub fn rule_for(now: Situation, action: Action) -> read Rule? {
  from constants

  // Of the rules that fit, the one with the lowest rank decides.
  claim if result is some(rule) { rules.has(rule) and rule.fits(now, action) }
  claim every other in rules {
    if other.fits(now, action) { result is some(rule) and rule.rank <= other.rank }
  }

  rules.first_where(rule => rule.fits(now, action))
}

pub proof fn rank_names_one_rule(one: Rule, other: Rule) {
  claim if rules.has(one) and rules.has(other) and one.rank == other.rank { one == other }

  prove every at, rule in rules { rule.rank == at }
}

pub proof fn only_the_sausage_wins() {
  claim every rule in rules { rule.outcome != :won or rule.action == :deliver(:sausage) }
}

// The places that are one step away, dogs and gates permitting.
pub fn exits(from: Place) -> List<Place> {
  Place.all.filter(to => rules.any(rule => rule.place == from and rule.action == :go(to)))
}

// The gate that he can open and shut from there.
pub table gate_at(place: Place) -> Gate? {
  :green or :garden => :garden
  :alley            => :yard
  :farm             => :paddock
  else              => none
}

fn ranked(take in_order: List<Rule>) -> List<Rule> {
  claim every at, rule in result { rule.rank == at }

  for rank, edit rule in in_order { rule.rank = rank }
  in_order
}

// Each place has its own copy, because waiting in one place says nothing about waiting in another.
fn anywhere(place: Place) -> List<Rule> {
  [
    Rule { place, action: :wait, outcome: :goes_on(Change {}) },
    Rule {
      place,
      action: :whistle,
      outcome: :cornered(:pickle),
      story: """
        Norris puts down the bag, puts two fingers in his mouth and gets it over with. Pickle can
        hear a whistle anywhere in the parish, and regards it as cancelling all agreements.
        """,
    },
  ]
}
