// Says why an action can't be done.
import ./names { Dog, Gate, Place, Thing }
import ./narration
import ./page { capitalized }
import ./rule { Action }
import ./situation { Situation }
import ./village/village

// Only for an action that no rule of the village allows.
pub fn reason(now: Situation, action: Action) -> Text {
  match action {
    :go(place) => cannot_go(now, place)
    :open(gate) => cannot_move(gate, now.place, "open")
    :shut(gate) => cannot_move(gate, now.place, "shut")
    :pick_up(thing) if now.is_so(thing.is_carried) => "He has {thing.title} already."
    :pick_up(:lavender) if now.place == :garden => "Miss Pym counts it. She'd have to offer."
    :pick_up(thing) => "{capitalized(thing.title)} isn't here."
    :deliver(thing) if not now.is_so(thing.is_carried) => "He hasn't got {thing.title}."
    :deliver(thing) => address(thing)
    :throw_ball if not now.is_so(:has_ball) => "He hasn't got a ball."
    :throw_ball => "Nobody here would run after it, and he only has the one."
    :feed(_) if now.biscuits == 0 => "There's nothing in the biscuit pocket but grit."
    :feed(dog) => spurns_biscuit(dog)
    :pat(dog) => spurns_pat(dog)
    :wait | :whistle => panic("he can wait and whistle anywhere")
  }
}

fn cannot_go(now: Situation, place: Place) -> Text {
  if place == now.place { return "He is there already." }
  if village.exits(now.place).has(place) { return "The garden gate is shut." }
  "There's no way straight to {place.title} from here. {narration.ways(now)} "
    + "To splice a longer route from memory, say \"get to {place.title}\"."
}

fn cannot_move(gate: Gate, place: Place, position: Str) -> Text {
  title = capitalized(gate.title)
  if village.gate_at(place) == gate {
    "{title} is {position} already."
  } else {
    "{title} isn't here."
  }
}

table address(thing: Thing) -> Str {
  :letter            => "It's addressed to Miss Pym, whose door is in the garden of Rose Cottage."
  :sausage           => "The label says V., the church porch. The Royal Mail doesn't improvise."
  :lavender or :ball => "It hasn't got a stamp on it."
}

table spurns_biscuit(dog: Dog) -> Str {
  :pickle  => "Pickle has been paid. He is corrupt, but he has a tariff."
  :major   => "Major looks through the biscuit. He eats at the appointed time, and not otherwise."
  :tiny    => "Tiny is still busy with the last one."
  :bishop  => "Bishop's nose considers it, and decides not to wake him. It isn't meat."
  :duchess => "Duchess is not at home to biscuits just now."
  :rocket  => "Rocket is in training. He is also, by now, somewhere else."
  :fly     => "Fly doesn't eat on the job. What she wants is more job."
  :admiral => "Admiral is the only Labrador in England who would rather have a ball."
  :salt    => "Salt is full from end to end."
  :pepper  => "Pepper doesn't want a biscuit. Pepper wants to be noticed."
  :vesper  => "Vesper is polite about it, but it isn't what he's waiting for."
}

table spurns_pat(dog: Dog) -> Str {
  :pickle  => "Norris counts his fingers, likes the total, and thinks better of it."
  :major   => "Major is on duty until tomorrow's breakfast."
  :tiny    => "It would be like patting a county."
  :bishop  => "There is a proverb about this."
  :duchess => "They haven't been introduced."
  :rocket  => "He pats the place where Rocket was."
  :fly     => "Fly ducks, without taking her eyes off the paddock gate."
  :admiral => "Admiral needs no encouragement."
  :salt    => "Salt can't eat a pat."
  :pepper  => "Pepper has had all the happiness that he can hold."
  :vesper  => "Vesper has been patted enough."
}
