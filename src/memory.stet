// What the postman carries from one morning to the next. This module never looks at the village,
// so all that it foresees comes from what it has been given to remember.
import ./names { Dog, Place }
import ./rule { Action, Rule, Sight, dogs_in_view }
import ./situation { Situation }

// A rule that he has lived through.
pub data Lesson {
  rule: Rule,
  first_morning: Int,
  times: Int,

  // The dogs that he has done it in front of.
  witnesses: List<Dog>,
}

pub type Memory {
  pub readonly morning: Int,
  pub readonly lessons: List<Lesson>,
  pub readonly sights: List<Sight>,
  pub readonly places: List<Place>,
  pub readonly cornered_by: List<Dog>,
}
  claim every method { keeps_all(old self, self) }

  // A rank names just one lesson.
  claim every j in 0..@lessons.size {
    every i in 0..j { @lessons[i].rule.rank != @lessons[j].rule.rank }
  }

pub spec fn has_lived(lessons: [Lesson], rule: Rule) -> Bool {
  any lesson in lessons { lesson.rule == rule }
}

pub spec fn has_witness(lessons: [Lesson], rule: Rule, dog: Dog) -> Bool {
  any lesson in lessons { lesson.rule == rule and lesson.witnesses.has(dog) }
}

// He has forgotten nothing: no lesson, sight or place, and no dog that has cornered him.
pub spec fn keeps_all(was: Memory, now: Memory) -> Bool {
  was.morning <= now.morning
    and was.lessons.size <= now.lessons.size
    and every i in 0..was.lessons.size { keeps_lesson(was.lessons[i], now.lessons[i]) }
    and every sight in was.sights { now.sights.has(sight) }
    and every place in was.places { now.places.has(place) }
    and every dog in was.cornered_by { now.cornered_by.has(dog) }
}

spec fn keeps_lesson(was: Lesson, now: Lesson) -> Bool {
  now.rule == was.rule
    and now.first_morning == was.first_morning
    and now.times >= was.times
    and every dog in was.witnesses { now.witnesses.has(dog) }
}

pub fn Memory.new() -> Memory {
  Memory { morning: 1, lessons: [], sights: [], places: [], cornered_by: [] }
}

// For a saved game. Returns none if two lessons have the same rank.
pub fn Memory.restored(
  morning: Int,
  take lessons: List<Lesson>,
  take sights: List<Sight>,
  take places: List<Place>,
  take cornered_by: List<Dog>,
) -> Memory? {
  ranks_differ = every j in 0..lessons.size {
    every i in 0..j { lessons[i].rule.rank != lessons[j].rule.rank }
  }

  if ranks_differ { Memory { morning, lessons, sights, places, cornered_by } } else { none }
}

// Returns the lesson as it now stands.
pub fn Memory.learn(edit self, rule: Rule, witnesses: [Dog]) -> Lesson {
  // Lessons are told apart by rank.
  proved require every lesson in @lessons { lesson.rule.rank != rule.rank or lesson.rule == rule }

  // He gains this rule and these witnesses to it, and nothing else.
  claim result.rule == rule
  claim every other: Rule {
    has_lived(@lessons, other) == (has_lived(old @lessons, other) or other == rule)
  }

  claim every other: Rule, dog: Dog {
    has_witness(@lessons, other, dog)
      == (has_witness(old @lessons, other, dog) or (other == rule and witnesses.has(dog)))
  }

  claim self == Memory { ..old self, lessons: @lessons }

  at = @lessons.find_where(lesson => lesson.rule.rank == rule.rank) else @lessons.size
  if at == @lessons.size {
    @lessons.push(Lesson { rule, first_morning: @morning, times: 0, witnesses: [] })
  }

  edit lesson = @lessons[at]
  lesson.times += 1
  for dog in witnesses { lesson.witnesses.push_unique(dog) }
  lesson
}

// Returns the sights that are new to him.
pub fn Memory.notice(edit self, place: Place, in_view: [Sight]) -> List<Sight> {
  claim every sight: Sight {
    result.has(sight) == (in_view.has(sight) and not (old @sights).has(sight))
  }

  claim every sight: Sight {
    @sights.has(sight) == ((old @sights).has(sight) or in_view.has(sight))
  }

  claim every other: Place {
    @places.has(other) == ((old @places).has(other) or other == place)
  }

  claim self == Memory { ..old self, sights: @sights, places: @places }

  new = in_view.filter(sight => not @sights.has(sight))
  @sights.extend(new)
  @places.push_unique(place)
  new
}

pub fn Memory.wake_again(edit self, cornered_by: Dog) {
  claim every dog: Dog {
    @cornered_by.has(dog) == ((old @cornered_by).has(dog) or dog == cornered_by)
  }

  claim @morning == old @morning + 1
  claim self == Memory { ..old self, morning: @morning, cornered_by: @cornered_by }

  @cornered_by.push_unique(cornered_by)
  @morning += 1
}

// What he expects of a step that he's prepared to take in a shortcut.
pub data Foresight { rank: Int, next: Situation }

// Returns none unless he has done this here before, in circumstances that fit and in front of these
// dogs, and it didn't end the morning.
pub fn Memory.foresee(self, now: Situation, action: Action) -> Foresight? {
  claim if result is some(step) {
    any lesson in @lessons {
      lesson.rule.rank == step.rank
        and lesson.rule.place == now.place
        and lesson.rule.action == action
        and now.triggers(lesson.rule.when)
        and lesson.rule.outcome is :goes_on(_)
        and dogs_in_view(@sights, now).all(dog => lesson.witnesses.has(dog))
    }
  }

  claim result == @expectation(now, action)

  lesson = try @recall(now, action)
  :goes_on(change) = lesson.rule.outcome else return none
  if not dogs_in_view(@sights, now).all(dog => lesson.witnesses.has(dog)) { return none }
  Foresight { rank: lesson.rule.rank, next: try now.after(change) }
}

// How many of these steps he foresees, before the first that he doesn't.
pub fn Memory.count_foreseen(self, start: Situation, route: [Action]) -> Size {
  claim result <= route.size and @end_of_route(start, route[..result]) is not none
  claim (result == route.size) == (@end_of_route(start, route) is not none)

  var now = start
  for done, action in route {
    invariant @end_of_route(start, route[..done]) == now
    invariant @end_of_route(now, route[done..]) == @end_of_route(start, route)

    now = @foresee(now, action)?.next else return done
    proof one_step_further(self, start, route[..done + 1])
  }

  route.size
}

proof fn one_step_further(memory: Memory, start: Situation, route: [Action]) {
  require route.size > 0
  claim if memory.end_of_route(start, route[..route.size - 1]) is some(end) {
    memory.end_of_route(start, route) == memory.expectation(end, route[route.size - 1])?.next
  }

  if route.size > 1 and memory.expectation(start, route[0]) is some(step) {
    one_step_further(memory, step.next, route[1..])
  }
}

// Exactly what he foresees, said plainly. The planner's claims are in terms of this.
pub spec fn Memory.expectation(self, now: Situation, action: Action) -> Foresight? {
  opaque

  claim if result is some(step) { step.next.minute > now.minute }

  lesson = try @lessons.first_where(lesson => @goes_by(lesson, now, action))
  :goes_on(change) = lesson.rule.outcome else return none
  if not @knows_the_dogs(lesson, now) { return none }
  Foresight { rank: lesson.rule.rank, next: try now.after(change) }
}

// Where he expects these steps to leave him. It's none unless he foresees each one.
pub spec fn Memory.end_of_route(self, start: Situation, route: [Action]) -> Situation? {
  first = route.first() else return start
  @end_of_route((try @expectation(start, first)).next, route[1..])
}

// It fits, and no lesson that fits outranks it.
pub spec fn Memory.goes_by(self, lesson: Lesson, now: Situation, action: Action) -> Bool {
  lesson.rule.fits(now, action) and every other in @lessons {
    if other.rule.fits(now, action) { lesson.rule.rank <= other.rule.rank }
  }
}

// He has done it in front of each dog that he expects to be there.
pub spec fn Memory.knows_the_dogs(self, lesson: Lesson, now: Situation) -> Bool {
  every sight in @sights {
    if sight.dog is some(dog) and sight.is_in_view(now) { lesson.witnesses.has(dog) }
  }
}

// If several lessons fit, an exception outranks the habit that it's an exception to.
fn Memory.recall(self, now: Situation, action: Action) -> read Lesson? {
  claim if result is some(lesson) { @lessons.has(lesson) and @goes_by(lesson, now, action) }
  claim (result is not none) == any lesson in @lessons { lesson.rule.fits(now, action) }

  var best: Int? = none
  for at, lesson in @lessons {
    if not lesson.rule.fits(now, action) { continue }
    if best is not some(other) or lesson.rule.rank < @lessons[other].rule.rank { best = at }
  }

  @lessons[try best]
}

// Each thing that he has ever done there.
pub fn Memory.actions_at(self, place: Place) -> List<Action> {
  claim every lesson in @lessons { lesson.rule.place != place or result.has(lesson.rule.action) }

  var actions = List<Action>()
  for lesson in @lessons {
    if lesson.rule.place == place { actions.push_unique(lesson.rule.action) }
  }

  actions
}

// What he'd know if these guesses were right. Any real lesson outranks them. This is only for
// suggesting an experiment, and never for taking a shortcut.
pub fn Memory.supposing(self, guesses: [Rule]) -> Memory {
  var hopeful = self
  first_rank = (@lessons.map(lesson => lesson.rule.rank).max() else 0) + 1
  for index, guess in guesses {
    invariant every lesson in hopeful.lessons { lesson.rule.rank < first_rank + index }

    _ = hopeful.learn(Rule { ..copy guess, rank: first_rank + index }, Dog.all)
  }

  hopeful
}

// Likewise for one guess. If he has taken that step, his own lesson would outrank the guess, so
// it's the lesson that is supposed to hold in front of any dog.
pub fn Memory.supposing_any_dog(self, guess: Rule) -> Memory {
  lesson = @lessons.first_where(known => {
    known.rule.place == guess.place and known.rule.action == guess.action
  }) else return @supposing([guess])

  var hopeful = self
  _ = hopeful.learn(lesson.rule, Dog.all)
  hopeful
}
