// Shows the player what the postman remembers.
import ./memory { Lesson, Memory }
import ./names { Dog, Place }
import ./page { Page, capitalized, series }
import ./situation { Condition, describe }
import ./village/village

pub fn notes(edit page: Page, memory: Memory) {
  lessons = memory.lessons
    .filter(lesson => lesson.rule.action != :whistle)
    .sorted_by(lesson => lesson.rule.rank)
  if lessons.is_empty() {
    page.say("He has learned nothing yet. It's early.")
    return
  }

  page.say("What he has learned. Where two lines about one action both fit, the first applies.")
  for place in Place.all {
    here = lessons.filter(lesson => lesson.rule.place == place)
    if here.is_empty() { continue }
    page.say("{capitalized(place.preposition)} {place.title}:")
    for lesson in here { page.item(note(lesson, memory)) }
  }
}

// It would spoil a puzzle to write "with the sheep in" before he has ever let them out.
fn is_spoiler(condition: Condition, memory: Memory) -> Bool {
  :not_so(fact) = condition else return false
  not memory.lessons.any(
    lesson => lesson.rule.outcome is :goes_on(change) and change.sets.has(fact)
  )
}

fn note(lesson: Lesson, memory: Memory) -> Text {
  rule = lesson.rule
  when = rule.when.filter(condition => not is_spoiler(condition, memory))
  circumstances = if when.is_empty() { "" } else { ", {describe(when)}" }
  outcome = match rule.outcome {
    :goes_on(change) if rule.recap.is_empty() => change.minutes.with_noun("minute")
    :goes_on(change) => "{rule.recap}, {change.minutes.with_noun("minute")}"
    :cornered(dog) => "CORNERED by {dog.title}"
    :won => "Wednesday"
  }

  "{rule.action.command()}{circumstances}: {outcome} (morning {lesson.first_morning})"
}

pub fn dogs(edit page: Page, memory: Memory) {
  var strangers = 0
  for dog in Dog.all {
    places =
      Set.of(memory.sights.filter(sight => sight.dog == dog).map(sight => sight.place)).keys()
    has_cornered = memory.cornered_by.has(dog)
    if places.is_empty() and not has_cornered {
      strangers += 1
      continue
    }

    haunts = series(places.map(place => "{place.preposition} {place.title}"))
    seen = if places.is_empty() { "" } else { ", seen {haunts}" }
    page.item(
      "{dog.title} the {dog.breed}{seen}.{if has_cornered { " Has cornered him." } else { "" }}"
    )
  }

  page.say(match strangers {
    0 => "That's all eleven."
    else => "He has {strangers.with_noun("dog")} still to meet."
  })
}

pub fn map(edit page: Page, memory: Memory) {
  page.say("Where he has been, and where the ways lead. A star marks where he hasn't.")
  for place in Place.all.filter(place => memory.places.has(place)) {
    exits =
      village.exits(place).map(to => "{to.title}{if memory.places.has(to) { "" } else { "*" }}")
    page.item("{capitalized(place.title)}: {exits.join(", ")}")
  }
}
