import /src/rule { Action }
import /src/situation { dawn }
import ./village

fn dogs_at(place: Place, minute: Int) -> List<Dog> {
  dogs_in_view(Situation { ..dawn(), place, minute })
}

test dogs_at {
  :office, 480 => []
  :street, 499 => [:pickle, :major]
  :street, 500 => [:pickle]
  :street, 504 => [:pickle]
  :street, 505 => [:pickle, :major]
  :green, 507  => [:bishop]
  :green, 508  => [:bishop, :rocket]
  :green, 519  => [:bishop, :rocket]
  :green, 520  => [:bishop]
}

test "every dog can be seen somewhere" {
  expect Dog.all.all(dog => sights.any(sight => sight.dog == dog))
}

test "no dog is seen twice at once" (now: Situation) {
  dogs = dogs_in_view(now)
  expect Set.of(dogs).size == dogs.size
}

test "a dog can only be fed or patted while it's in view" (now: Situation) {
  dogs = dogs_in_view(now)
  for dog in Dog.all {
    for action in [Action.feed(dog), :pat(dog)] {
      expect village.rule_for(now, action) is none or dogs.has(dog)
    }
  }
}
