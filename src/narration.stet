// Tells the player what is happening, a step at a time.
import ./game { Game, Turn }
import ./memory { Memory }
import ./names { Dog }
import ./page { Page, capitalized, series }
import ./situation { Situation, clock }
import ./village/scenery
import ./village/village

pub const docket = "COLLECT one sausage, Hogg's. DELIVER to V., the church porch, BY NINE."

const title = "ELEVEN DOGS, ONE MORNING"

pub fn opening(edit page: Page, game: Game) {
  page.say("""
    {title}

    It is eight o'clock on Norris's first Tuesday as postman of Nether Barking. He has three dog
    biscuits, a letter for Miss Pym at Rose Cottage, and a docket that has been in the tray for
    some time:
    """)
  page.gap()
  page.item(docket)
  page.gap()
  page.say("""
    It shouldn't take long. (Try "go to the High Street", or "help".)
    """)
  page.gap()
  scene(edit page, game.now)
}

pub fn reopening(edit page: Page, game: Game) {
  page.say("{title}\n\nNorris opens one eye. It is still Tuesday.")
  page.gap()
  scene(edit page, game.now)
}

pub fn scene(edit page: Page, now: Situation) {
  page.say(now.place.title.upper_ascii())
  var prose: List<Text> = [scenery.description(now.place)]
  for sight in scenery.in_view(now) { prose.push(sight.text) }
  if village.gate_at(now.place) is some(gate) {
    prose.push(
      "{capitalized(gate.title)} is {if now.is_so(gate.is_open) { "open" } else { "shut" }}."
    )
  }

  page.say(prose.join(" "))
  page.say(ways(now))
}

pub fn ways(now: Situation) -> Text {
  exits = village.exits(now.place).map(place => "{place.title}")
  "He can head for {series(exits, " or ")}."
}

pub fn status(game: Game) -> Text {
  now = game.now
  "[Morning {game.memory.morning}, {clock(now.minute)}, {now.place.title}, {now.biscuits.with_noun("biscuit")}]"
}

// `game` is as the turn left it.
pub fn turn(edit page: Page, turn: Turn, game: Game) {
  page.say(turn.lesson.rule.story)
  match turn.end {
    :standing(now) if now.place != turn.before.place => {
      page.gap()
      scene(edit page, now)
    }
    :standing(now) => {
      // The story has told what he changed. This is what the clock changed meanwhile.
      earlier = Situation { ..now, minute: turn.before.minute }
      for sight in scenery.in_view(now) {
        if not sight.is_in_view(earlier) { page.say("{clock(now.minute)}. {sight.text}") }
      }
    }
    :cornered(dog) => {
      if turn.lesson.rule.destination() is some(place) {
        page.say("He gets as far as {place.title}.")
      }

      cornering(edit page, dog, game.memory)
      page.gap()
      scene(edit page, game.now)
    }
    :won => {}
  }
}

const wakings: List<Text> = [
  "Eight o'clock. Tuesday. Three biscuits. He is beginning to see a pattern.",
  "Eight o'clock. His trousers are whole again, which is something.",
  "Eight o'clock. He says 'Tuesday' before he has looked at the calendar.",
  "Eight o'clock. He wonders whether any of this counts towards his pension.",
  "Eight o'clock. The same fly is on the same window. They nod to each other.",
  "Eight o'clock. His mother wanted him to go into the bank.",
]

fn cornering(edit page: Page, dog: Dog, memory: Memory) {
  page.gap()
  if dog == :vesper {
    page.say("""
      But nine has struck, and the post hasn't come. An old black dog is standing in front of him,
      and, whichever way he turns, in front of him still. It doesn't growl. It is prepared to wait
      all morning, as many times as it takes.
      """)
    page.gap()
  }

  page.say(
    "*** Cornered by {dog.title} the {dog.breed} ({memory.cornered_by.size} of the 11 dogs so far) ***"
  )
  page.gap()
  if memory.morning > 2 {
    page.say(wakings[(memory.morning - 3) % wakings.size])
    return
  }

  page.say("""
    The light goes odd. It is eight o'clock on Tuesday, and he has three biscuits. Nobody else has
    noticed, but Norris remembers everything. (To skip what he has done before, name a situation:
    "get to the High Street".)
    """)
}

pub fn ending(edit page: Page, memory: Memory) {
  page.gap()
  page.say("*** Delivered, on morning {memory.morning} ***")
  spared = Dog.all.filter(dog => not memory.cornered_by.has(dog)).map(dog => "{dog.title}")
  page.say(
    if spared.is_empty() {
      "All eleven dogs have cornered him. Tomorrow is Wednesday, and none of them will know it."
    } else {
      "He was never cornered by {series(spared, " or ")}. But there's always Wednesday."
    }
  )
}
