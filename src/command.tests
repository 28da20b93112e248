import ./names { Fact }
import ./situation { Situation, dawn }
import ./village/scenery
import ./village/village

fn order_in(line: Str, context: Context) -> Order {
  :play(order) = parse(line, context) else panic("the line isn't an order")
  order
}

const street = Context { place: :street, minute: 485, dogs: [:pickle, :major] }

fn in_street(line: Str) -> Order { order_in(line, street) }

fn in_alley(line: Str) -> Order {
  order_in(line, Context { place: :alley, minute: 505, dogs: [:tiny] })
}

test "a blank line is no command" { expect parse("  ", street) == :nothing }

test in_street {
  "examine the bench"           => :ask(:look)
  "LOOK"                        => :ask(:look)
  "Go to the butcher's."        => :act(:go(:butchers))
  "post office"                 => :act(:go(:office))
  "post the letter"             => :act(:deliver(:letter))
  "give Pickle a biscuit"       => :act(:feed(:pickle))
  "give a biscuit to Major"     => :act(:feed(:major))
  "feed the terrier"            => :act(:feed(:pickle))
  "throw the ball for Pickle"   => :act(:throw_ball)
  "give a dog biscuit to Major" => :act(:feed(:major))
  "give up"                     => :act(:whistle)
  "wait"                        => :wait(1)
  "wait five minutes"           => :wait(5)
  "wait until twenty past"      => :wait(15)
}

test "a named situation is a shortcut, and a bare place or thing is a step" {
  errand = Order.skip_to([:at(:church), :by(540), :so(:has_sausage)])
  expect in_street("Get to the church by nine with the sausage.") == errand
  expect in_street("go to the church by nine with the sausage") == errand
  expect in_street("take the sausage to the church") == :skip_to([:so(:has_sausage), :at(:church)])
  expect in_street("get to the green") == :skip_to([:at(:green)])
  expect in_street("go to the green") == :act(:go(:green))
  expect in_street("get the ball") == :skip_to([:so(:has_ball)])
  expect order_in("get the ball", Context { place: :garden, minute: 490, dogs: [] })
    == :get_here(:ball)
  expect in_street("get the sausage") == :skip_to([:so(:has_sausage)])
  expect order_in("get the sausage", Context { place: :butchers, minute: 501, dogs: [] })
    == :get_here(:sausage)
}

test "saying only where it's kept, twice over or after a comma, is still a plain \"take\"" {
  expect in_street(
    each("take the sausage from the counter at Hogg's", "buy a sausage, in the shop")
  ) == :act(:pick_up(:sausage))
  expect in_street("take the sausage at the butcher's by 8:30")
    == :skip_to([:so(:has_sausage), :at(:butchers), :by(510)])
  expect in_street(each("take the ball from", "take the ball on the counter")) fails Puzzled { .. }
}

test in_alley {
  "open gate"        => :act(:open(:yard))
  "close"            => :act(:shut(:yard))
  "open garden gate" => :act(:open(:garden))
  "give biscuit"     => :act(:feed(:tiny))
  "pat the dog"      => :act(:pat(:tiny))
}

test "what's unclear is asked about, and never guessed" {
  expect in_street("give biscuit") fails Puzzled { message: "Say which: Pickle or Major." }
  expect in_street("pat Tiny") fails Puzzled { message: "Tiny isn't here, for once." }
  expect in_street("open gate") fails Puzzled { message: "There's no gate here." }
  expect in_street("wait until 8:05") fails Puzzled { message: "It is 8:05 already." }
  expect in_street(
    each("go", "dance", "go green quickly", "wait 0", "give", "take moon")
  ) fails Puzzled { .. }
}

test "every action can be typed as it's printed" {
  for rule in village.rules {
    typed =
      order_in(rule.action.command(), Context { place: rule.place, minute: 480, dogs: Dog.all })
    expect typed == if rule.action == :wait { :wait(1) } else { :act(rule.action) }
  }
}

fn in_garden(line: Str) -> Order {
  order_in(line, Context { place: :garden, minute: 490, dogs: [:duchess] })
}

test "what's meant for Miss Pym doesn't go to her dog, or the other way round" {
  line = each("give a biscuit to Miss Pym", "give the letter to the dog")
  expect in_garden(line) fails Puzzled { .. }
}

// What an action hands over in this place, and who gets it, as a player would name them.
fn handover(action: Action, place: Place) -> (Text, Text)? {
  match (action, place) {
    (:feed(dog), _) => ("a biscuit", dog.title)
    (:deliver(:letter), :garden) => ("the letter", "Miss Pym")
    (:deliver(:sausage), :church) => ("the sausage", "Vesper")
    (:throw_ball, :green) => ("the ball", "Rocket")
    (:throw_ball, :towpath) => ("the ball", "Admiral")
    else => none
  }
}

test "whatever is given goes to the one who was named, or else to nobody" {
  now = Situation { ..dawn(), place: each(Place.all), minute: 510 }
  context = Context { place: now.place, minute: now.minute, dogs: scenery.dogs_in_view(now) }
  names: List<Text> = Dog.all.map(dog => "{dog.title}") + ["Miss Pym", "the dog"]
  for name in names {
    meant = if name == "the dog" and context.dogs[..] is [only] { only.title } else { name[..] }
    for gift in ["a biscuit", "the letter", "the sausage", "the ball", "the lavender"] {
      is_wanted = village.rules.any(rule => {
        rule.place == now.place and handover(rule.action, now.place) == (gift, meant)
      })

      for line in ["give {name} {gift}", "give {gift} to {name}"] {
        command = parse(line, context) catch _ { Command.nothing }
        given = if command is :play(:act(action))
            and village.rules.any(rule => rule.place == now.place and rule.action == action) {
          handover(action, now.place)
        } else {
          none
        }

        expect given == if is_wanted { some(("{gift}", "{meant}")) } else { none }
      }
    }
  }
}

// What a line is read as, or else what he's told.
type Reading = order(Order) | puzzled(Text)

fn reading(line: Str, context: Context) -> Reading {
  order = order_in(line, context) catch puzzled { return :puzzled(puzzled.message) }
  :order(order)
}

test "a breed means the one such dog that's there, and he's asked which if there are more" {
  var now = Situation { ..dawn(), place: each(Place.all), minute: 510 }
  now.facts[Int(Fact.sheep_loose)] = each(false, true)
  context = Context { place: now.place, minute: now.minute, dogs: scenery.dogs_in_view(now) }
  forms: List<Text> = [
    "pat #",
    "feed #",
    "give # a biscuit",
    "give a dog biscuit to #",
    "give # the ball",
  ] + ["throw the ball for #", "give the letter to #", "give # the sausage"]
  for dog in Dog.all {
    kin = Dog.all.filter(other => other.breed == dog.breed)
    here = kin.filter(other => context.dogs.has(other))
    for form in forms {
      expected = if here.size > 1 {
        Reading.puzzled("Say which: {here.map(other => other.title).join(" or ")}.")
      } else {
        reading(form.replace("#", (here.first() else kin[0]).title), context)
      }

      expect reading(form.replace("#", "the {dog.breed}"), context) == expected
    }
  }
}

test "looking at what he can consult is asking for it, and anything else shows the scene" {
  verb = each("look at", "examine", "x")
  papers: List<Text> = ["map", "notes", "bag", "docket"]
  names = Question.all.map(question => question.aliases)
    + Place.all.map(place => place.aliases)
    + Thing.all.map(thing => thing.aliases)
    + Dog.all.map(dog => dog.title)
  for name in names.join(",").split(',') {
    for article in ["", "the", "his"] {
      expect in_street("{verb} {article} {name}")
        == if papers.has(name.trim()) { in_street(name) } else { :ask(:look) }
    }
  }

  expect in_street(verb) == :ask(:look) and in_street("{verb} the bag of coal") == :ask(:look)
}

test "all that follows \"save\" is the name, just as it was typed" {
  expect parse(each("save", "  SAVE ", "Save.", "please save"), street) == :save(none)
  name = each("Anna", "take-2", "the", "a", "please", "my game", "../anna", "anna.", "look", "é")
  expect parse("save {name}", street) == :save(name)
    and parse("please save\t{name} ", street) == :save(name)
  expect parse(each("saved", "save-anna", "save,anna", "god save"), street) fails Puzzled { .. }
}

const taking: List<Text> = ["take", "pick up", "collect", "buy"]
const getting: List<Text> = ["get", "fetch", "reach", "skip", "be"]

// Whether these words say where the thing is kept.
fn is_where_kept(thing: Thing, preposition: Str, spot: Str) -> Bool {
  place = Place.all.first_where(place => place.aliases.split_text(", ").has(spot))
  match thing {
    :ball if spot == "lawn" => preposition is "on" | "from"
    :ball => place == :garden and preposition is "in" | "from"
    :sausage if spot == "counter" => preposition is "on" | "from"
    :sausage => place == :butchers and preposition is "at" | "in" | "from"
    :letter | :lavender => false
  }
}

test "whatever is said of where, he goes for the thing, in one step just if it's kept there" {
  set_time_limit(120s)
  (verb, thing) = (each(taking + getting), each(Thing.all))
  context = Context { place: each(Place.office, :garden, :butchers), minute: 500, dogs: [] }
  spots = "lawn, counter, {Place.all.map(place => place.aliases).join(", ")}"
  for name in thing.aliases.split_text(", ") {
    for spot in spots.split_text(", ") {
      for preposition in ["at", "in", "into", "on", "from", "to"] {
        got = reading("{verb} the {name} {preposition} the {spot}", context)
        if (taking.has(verb) and is_where_kept(thing, preposition, spot))
            or (thing, preposition, spot) == (:ball, "on", "lawn") {
          expect got == reading("{verb} the {name}", context)
        } else if got is :order(order) {
          expect order is :skip_to(goal)
            and goal[..] is [:so(fact), :at(_)]
            and fact == thing.is_carried
        }
      }
    }
  }
}

test "\"the ball on the lawn\" is the ball straight after the verb, and lies there elsewhere" {
  verb = each(taking + getting)
  context = Context { place: each(Place.office, :garden), minute: 500, dogs: [] }
  for rest in ["to the green", "by 8:30", "and the letter", "in the garden", ", no biscuits", "x"] {
    expect reading("{verb} the ball on the lawn {rest}", context)
      == reading("{verb} the ball {rest}", context)
  }

  lying = Condition.not_so(:ball_taken)
  expect in_garden("{verb} the letter {each("with", "and")} the ball on the lawn")
    == :skip_to([:so(:has_letter), lying])
  expect in_garden("get with the ball on the lawn") == :skip_to([lying])
}
