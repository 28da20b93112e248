// Turns a typed line into a command.
import ./names { Dog, Gate, Home, Place, Thing }
import ./request
import ./rule { Action }
import ./situation { Condition, clock }
import ./village/village
import ./words { Puzzled, Words }

pub type Command =
  | play(Order)
  | save(name: Text?)  // as it was typed, so it may not be a good one
  | quit
  | nothing  // a blank line, or one with just punctuation and words such as "please"

// A command that's part of the game itself.
pub type Order =
  | act(Action)
  | wait(minutes: Int)
  | skip_to(goal: List<Condition>)
  | get_here(Thing)  // a shortcut if he knows a route, and otherwise a single step
  | again
  | retrace
  | ask(Question)

// These take no time.
pub table Question | aliases: Str {
  look             | "look, look around, l"
  bag              | "bag, inventory, i, docket, read docket, time"
  notes            | "notes, memory, remember, journal"
  dogs             | "dogs"
  map              | "map"
  steps            | "steps"
  help             | "help, h, commands"
}

// What fills in the words that a player leaves out, as in "open gate" and "pat the dog".
pub data Context { place: Place, minute: Int, dogs: List<Dog> }

pub fn parse(line: Str, context: Context) -> Command {
  var words = Words(line)
  if words.is_done() { return :nothing }
  if words.read("save") { return read_save(line) else fail words.puzzled() }
  command: Command = if words.read("quit, q, exit") {
    :quit
  } else {
    :play(read_order(edit words, context))
  }

  words.finish()
  command
}

// The name comes from the line itself, since `Words` splits at a hyphen and leaves out "my".
// Returns none if there's no space between "save" and what follows.
fn read_save(line: Str) -> Command? {
  typed = line.words().list()
  at = try typed.find_where(part => not Words(part).is_done())
  var verb = Words(typed[at])
  if not (verb.read("save") and verb.is_done()) { return none }
  name = typed[at + 1..].join(" ")
  :save(if name.is_empty() { none } else { name })
}

fn read_order(edit words: Words, context: Context) -> Order {
  if words.read("look at, examine, x") { return :ask(read_looked_at(edit words)) }
  for question in Question.all {
    if words.read(question.aliases) { return :ask(question) }
  }

  if words.read("whistle, give up, restart") { return :act(:whistle) }
  if words.read("wait, wait for, z") { return read_wait(edit words, context.minute) }
  if words.read("again, g, carry on, continue") { return :again }
  if words.read("retrace") { return :retrace }
  if words.read("get, fetch, reach, skip, be") { return read_getting(edit words, context.place) }
  if words.read("take, pick up, collect, buy") { return read_taking(edit words) }
  if words.read("go, go back, walk, enter") { return read_going(edit words) }
  if words.read_place() is some(place) { return :act(:go(place)) }
  :act(read_handling(edit words, context))
}

// It's a single step, unless there's more to it than a place.
fn read_going(edit words: Words) -> Order {
  goal = request.read_goal(edit words)
  if goal[..] is [:at(place)] { :act(:go(place)) } else { :skip_to(goal) }
}

// It's a request, unless all that he's asked for is the thing that's kept here.
fn read_getting(edit words: Words, place: Place) -> Order {
  goal = read_wanted(edit words)
  home = Home.all.first_where(home => home.place == place) else return :skip_to(goal)
  if goal == [:so(home.thing.is_carried)] { :get_here(home.thing) } else { :skip_to(goal) }
}

// It's a single step, unless there's more to it, as in "take the sausage to the church".
fn read_taking(edit words: Words) -> Order {
  if not words.is_next(Words.read_thing) { fail words.puzzled() }
  thing = words.attempt(just_a_thing) else return :skip_to(read_wanted(edit words))
  :act(:pick_up(thing))
}

// A thing, if the rest of the line only says where it's kept.
fn just_a_thing(edit words: Words) -> Thing? {
  thing = try words.read_thing()
  if Home.all.first_where(home => home.thing == thing) is some(home) {
    phrases = ways_to_say(home)
    while words.read(phrases) {}
  }

  if words.is_done() { thing } else { none }
}

// Such as "on lawn" and "from garden", separated by commas.
fn ways_to_say(home: Home) -> Text {
  var phrases = "on {home.spot}, from {home.spot}"
  for word in home.prepositions.split(',') {
    for alias in home.place.aliases.split(',') { phrases.add(", {word} {alias}") }
  }

  phrases
}

// The request that follows "get" or "take".
fn read_wanted(edit words: Words) -> List<Condition> {
  thing = words.attempt(ball_where_it_lies) else return request.read_goal(edit words)
  request.read_goal(edit words, [:so(thing.is_carried)])
}

// Straight after the verb, "the ball on the lawn" is the ball itself. `read_goal` would take it for
// the circumstance that the ball is lying there.
fn ball_where_it_lies(edit words: Words) -> Thing? {
  if words.read_thing() == :ball and words.read("on {Home.ball.spot}") { :ball } else { none }
}

// Of anything but these, there's no more to see than `look` shows.
fn read_looked_at(edit words: Words) -> Question {
  question: Question = if words.read("map") {
    :map
  } else if words.read("notes") {
    :notes
  } else if words.read("bag, docket") {
    :bag
  } else {
    :look
  }

  if words.is_done() { return question }
  words.skip_rest()
  :look
}

fn read_wait(edit words: Words, now: Int) -> Order {
  if words.is_done() or words.read("minute") { return :wait(1) }
  if words.read("until, till") {
    until = words.read_time() else fail words.puzzled()
    if until <= now { fail Puzzled { message: "It is {clock(now)} already." } }
    return :wait(until - now)
  }

  minutes = words.read_number() else fail words.puzzled()
  words.read("minutes, minute, min, mins")
  if minutes == 0 { fail Puzzled { message: "That was quick." } }
  :wait(minutes)
}

fn read_handling(edit words: Words, context: Context) -> Action {
  if words.read("open") { return :open(read_gate(edit words, context.place)) }
  if words.read("shut, close") { return :shut(read_gate(edit words, context.place)) }
  if words.read("pat, pet, stroke") { return :pat(choose_dog(read_dogs(edit words), context)) }
  if words.read("knock, knock on door, knock at door") { return :deliver(:letter) }
  action_for(read_gift(edit words), context)
}

// A gift as it was typed, which he may not be able to make. `thing` is none for a biscuit.
data Gift { manner: Manner, thing: Thing?, recipient: Recipient? }

type Manner = feeding | throwing | handing_over

// `dog` has each dog that the name fits, or none for "the dog".
type Recipient = miss_pym | dog(List<Dog>)

fn read_gift(edit words: Words) -> Gift {
  manner = read_manner(edit words) else fail words.puzzled()

  // Whoever it's for may come before the gift or after it. "A dog biscuit" may be for anyone.
  var recipient = read_recipient(edit words)
  thing = words.read_thing()
  if thing is none and not words.read("biscuit, biscuits") and manner != :feeding {
    fail words.puzzled()
  }

  if recipient is none | some(:dog([])) and words.read("to, for, at") {
    recipient = read_recipient(edit words) else recipient
  }

  Gift { manner, thing, recipient }
}

fn read_manner(edit words: Words) -> Manner? {
  if words.read("feed") { return :feeding }
  if words.read("throw") { return :throwing }
  if words.read("give, deliver, post, hand over, offer") { :handing_over } else { none }
}

// Returns none if nobody is named, or for "him" and "her".
fn read_recipient(edit words: Words) -> Recipient? {
  if words.read("him, her") { return none }
  if words.read("miss pym") { return :miss_pym }
  if words.read("dog") { return :dog([]) }
  :dog(try words.read_dogs())
}

// An action doesn't say who gets a thing, so this refuses one that would go to somebody else.
fn action_for(gift: Gift, context: Context) -> Action {
  if gift.recipient == :miss_pym and gift.thing != :letter {
    fail Puzzled { message: "Miss Pym accepts nothing but her letters." }
  }

  is_for_dog = gift.recipient is some(:dog(_))
  named: List<Dog> = if gift.recipient is some(:dog(dogs)) { dogs } else { [] }
  thing = gift.thing else return :feed(choose_dog(named, context))

  // Whatever the thing is, a dog that's named has to be here.
  if not named.is_empty() { _ = choose_dog(named, context) }
  if thing == :ball {
    // A ball that's thrown goes to whoever runs after it.
    if is_for_dog and gift.manner != :throwing {
      dog = choose_dog(named, context)
      if dog is not :rocket | :admiral {
        fail Puzzled { message: "{dog.title} has no use for a ball." }
      }
    }

    return :throw_ball
  }

  if gift.manner == :throwing or (thing == :letter and (is_for_dog or gift.manner == :feeding)) {
    fail Puzzled { message: "That would be tampering with the Royal Mail." }
  }

  :deliver(thing)
}

fn read_gate(edit words: Words, place: Place) -> Gate {
  if words.read_gate() is some(gate) { return gate }
  words.read("gate")
  words.finish()
  village.gate_at(place) else fail Puzzled { message: "There's no gate here." }
}

// Returns each dog that the name fits, and no dogs for "the dog" or if there's no name.
fn read_dogs(edit words: Words) -> List<Dog> {
  if words.read("dog, him, her") { [] } else { words.read_dogs() else [] }
}

// If no dog is named, it may be any that's here.
fn choose_dog(named: [Dog], context: Context) -> Dog {
  here = context.dogs.filter(dog => named.is_empty() or named.has(dog))
  match here {
    [] if named.is_empty() => fail Puzzled { message: "There's no dog here. He savours it." }
    [] => fail Puzzled { message: "{named[0].title} isn't here, for once." }
    [only] => only
    else => fail Puzzled { message: "Say which: {here.map(dog => dog.title).join(" or ")}." }
  }
}
