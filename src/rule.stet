// What the postman can do, and the form of a rule that says what comes of it. The village is a list
// of these rules, and his memory holds the ones that he has run into.
import ./names { Dog, Gate, Place, Thing }
import ./situation { Change, Condition, Situation }

pub type Action =
  | go(Place)
  | open(Gate)
  | shut(Gate)
  | pick_up(Thing)
  | deliver(Thing)
  | throw_ball
  | feed(Dog)
  | pat(Dog)
  | wait
  | whistle

// What a player would type to do it.
pub fn Action.command(self) -> Text {
  match self {
    :go(place) => "go to {place.title}"
    :open(gate) => "open {gate.title}"
    :shut(gate) => "shut {gate.title}"
    :pick_up(thing) => "take {thing.title}"
    :deliver(thing) => "deliver {thing.title}"
    :throw_ball => "throw the ball"
    :feed(dog) => "give {dog.title} a biscuit"
    :pat(dog) => "pat {dog.title}"
    :wait => "wait"
    :whistle => "whistle"
  }
}

pub type Outcome = goes_on(Change) | cornered(Dog) | won

pub data Rule {
  // Of the rules that fit, the one with the lowest rank decides. No two have the same rank.
  rank: Int = 0,
  place: Place,
  action: Action,

  // Living through a rule teaches him these, so its story has to give them away.
  when: List<Condition> = [],
  outcome: Outcome,

  // What the player reads. A wait or a plain walk has none.
  story: Text = "",

  // How he'd put it afterwards, following "I". A wait, a plain walk and a step that ends the
  // morning have none.
  recap: Text = "",
}

pub fn Rule.fits(self, now: Situation, action: Action) -> Bool {
  // It has to be this place and this action, in all of its circumstances. Nothing else rules it out
  // but an empty pocket.
  claim if result {
    @place == now.place and @action == action and every condition in @when { now.meets(condition) }
  }

  claim if @place == now.place
      and @action == action
      and every condition in @when { now.meets(condition) } {
    result != (now.biscuits == 0 and @outcome is :goes_on(change) and change.costs_biscuit)
  }

  @place == now.place
    and @action == action
    and now.triggers(@when)
    and (@outcome is not :goes_on(change) or now.can_afford(change))
}

// Where it takes him, if anywhere.
pub fn Rule.destination(self) -> Place? {
  if @outcome is :goes_on(change) { change.to } else { none }
}

// Something to be seen at a place, whenever its conditions hold.
pub data Sight {
  place: Place,
  dog: Dog? = none,

  // Seeing it teaches him these, so its text has to give them away.
  when: List<Condition> = [],
  text: Text,
}

pub fn Sight.is_in_view(self, now: Situation) -> Bool {
  @place == now.place and now.triggers(@when)
}

pub fn dogs_in_view(sights: [Sight], now: Situation) -> List<Dog> {
  claim every dog: Dog {
    result.has(dog) == any sight in sights { sight.dog == dog and sight.is_in_view(now) }
  }

  sights.filter_map(sight => if sight.is_in_view(now) { sight.dog } else { none })
}
