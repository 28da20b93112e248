import random
import ./situation { describe, eight }

fn goal_in(line: Str) -> List<Condition> {
  var words = Words(line)
  read_goal(edit words)
}

test goal_in {
  "to the church by nine with the sausage" => [:at(:church), :by(540), :so(:has_sausage)]
  "the sausage to the church before 8:50"  => [:so(:has_sausage), :at(:church), :by(529)]
  "to the street at twenty past"           => [:at(:street), :from(500), :by(500)]
  "lane after 8:40"                        => [:at(:lane), :from(521)]
  "with the ball and two biscuits"         => [:so(:has_ball), :biscuits(2)]
  "with a biscuit left"                    => [:biscuits(1)]
  "without the ball or any biscuits"       => [:not_so(:has_ball), :no_biscuits]
  "with no ball but with the letter"       => [:not_so(:has_ball), :so(:has_letter)]
  "garden with the garden gate closed"     => [:at(:garden), :not_so(:garden_gate_open)]
  "without the ball and the sheep out"     => [:not_so(:has_ball), :so(:sheep_loose)]
  "without Pickle fed"                     => [:not_so(:pickle_fed)]
  "without the ball or Pickle fed"         => [:not_so(:has_ball), :not_so(:pickle_fed)]
  "with the letter delivered"              => [:not_so(:has_letter)]
  "Tiny penned"                            => [:so(:tiny_in_yard), :not_so(:yard_gate_open)]
}

test "no part of a request is dropped or guessed at" {
  expect goal_in(
    each("", "to", "church by", "church with", "church by teatime", "church quickly")
  ) fails Puzzled { .. }
}

test "he can't be in two places, or offered a choice" {
  expect goal_in(
    each("church and the green", "with the ball or the letter", "with the yard gate")
  ) fails Puzzled { .. }
}

test "an \"or\" after \"without\" only goes on to more that he's to be without" {
  expect goal_in(
    each("without the ball or with the letter", "without the ball or at the church")
  ) fails Puzzled { .. }
}

test "he can't be asked for more biscuits than there are" {
  expect goal_in("with four biscuits") fails Puzzled { .. }
}

test "every circumstance can be asked for in the words that the game prints" {
  var conditions: List<Condition> = [:biscuits(1), :biscuits(3), :no_biscuits, :from(500), :by(540)]
  for place in Place.all { conditions.push(:at(place)) }
  for fact in Fact.all { conditions.append([:so(fact), :not_so(fact)]) }
  for wanted in conditions { expect goal_in(wanted.phrase()) == [wanted] }
}

test "\"no\" doesn't spill over to the next thing that he's asked for" {
  expect goal_in("with no ball and a biscuit") == [:not_so(:has_ball), :biscuits(1)]
}

// What a player can ask him to have or not to have: as it follows "with", and as it follows "no".
table Item | phrase: Str   | noun: Str  | wanted: Condition  | denied: Condition {
  ball     | "the ball"    | "ball"     | :so(:has_ball)     | :not_so(:has_ball)
  letter   | "the letter"  | "letter"   | :so(:has_letter)   | :not_so(:has_letter)
  sausage  | "the sausage" | "sausage"  | :so(:has_sausage)  | :not_so(:has_sausage)
  lavender | "lavender"    | "lavender" | :so(:has_lavender) | :not_so(:has_lavender)
  biscuit  | "a biscuit"   | "biscuits" | :biscuits(1)       | :no_biscuits
}

test "he's only asked to be without what a denial reaches" {
  (first, last) = (each(Item.all), each(Item.all))
  if first == last { return }
  (no, without) = ("with no {first.noun}", "without {first.phrase}")

  for start in ["{no} or", "{no} and no", "{without} or", "{without} and", "{without},"] {
    expect goal_in("{start} {last.noun}") == [first.denied, last.denied]
  }

  for start in ["{no} and", "{no},", "{no} but", "{without} but", "{without} and with"] {
    expect goal_in("{start} {last.phrase}") == [first.denied, last.wanted]
  }

  // Whatever else he's asked for ends the list.
  for other in ["Pickle fed", "Tiny penned", "at the church", "by 8:30"] {
    for denial in [no, without] {
      expect goal_in("{denial}, {other} and {last.phrase}")
        == [first.denied] + goal_in(other) + [last.wanted]
    }
  }
}

test "a time doesn't swallow the count of biscuits that follows it" {
  expect goal_in("at eight twenty, two biscuits") == [:from(500), :by(500), :biscuits(2)]
}

test "\"the sheep in the lane\" isn't read as the sheep in, and him in the lane" {
  expect goal_in("the sheep in the lane") fails Puzzled { .. }
}

// Each can stand alone. Many end in a word that could begin another, or the other way round.
const parts: List<Text> = """
  to the church; to the garden; to the farm; at the post office; by nine; by 9; at eight twenty;
  at eight twenty-two; after half past; before ten past eight; by ten to; by 8:40; by nine o'clock;
  a biscuit; one biscuit; two biscuits; 3 biscuits; no biscuits; the ball; with the post;
  the yard gate shut; the garden gate open; the sheep in; Tiny shut in; Pickle fed
  """.replace("\n", " ")
  .split(';')
  .map(part => "{part.trim()}")

test "the parts of a request mean together what they mean apart" {
  first = each(parts)
  for second in parts {
    both = Set.of(goal_in(first) + goal_in(second)).keys()
    if both.count(part => part is :at(_)) > 1 { continue }
    expect goal_in("{first}, {second}") == both

    // With nothing between them he may be puzzled, but he mustn't be mistaken.
    expect (goal_in("{first} {second}") catch _ { both }) == both
  }
}

test "a span of time is read as the notes print it" {
  expect goal_in("from 8:20 to 8:24") == [:from(500), :by(504)]
}

test "the hour in \"ten to nine\" may be written as a time" {
  expect goal_in(each("by ten to 9am", "by ten to 9:00")) == [:by(530)]
}

test "\"twenty\" isn't eight in the evening" { expect goal_in("by twenty") fails Puzzled { .. } }

fn random_condition(edit rng: random.Rng) -> Condition {
  match rng.below(6) {
    0 => :so(Fact.all[rng.below(Fact.all.size)])
    1 => :not_so(Fact.all[rng.below(Fact.all.size)])
    2 => :biscuits(1 + rng.below(3))
    3 => :no_biscuits
    4 => :from(eight + rng.below(61))
    else => :by(eight + rng.below(61))
  }
}

test "any situation that the game prints reads back as itself" (seed: u32) {
  var rng = random.new(seed), goal = List<Condition>()
  for _ in 0..rng.below(6) { goal.push_unique(random_condition(edit rng)) }
  goal.insert(rng.below(goal.size + 1), :at(Place.all[rng.below(Place.all.size)]))
  expect goal_in(describe(goal)) == goal
}

test "things to be without are joined by \"or\", and read back the same whatever is beside them" {
  first = each(Item.all)
  var neighbours: List<List<Condition>> = [[], [:from(500), :by(500)], [:from(500)], [:by(530)]]
  for place in Place.all { neighbours.push([:at(place)]) }
  for fact in Fact.all {
    if not Item.all.any(item => item.wanted == :so(fact)) {
      neighbours.append([[:so(fact)], [:not_so(fact)]])
    }
  }

  for second in Item.all.filter(item => item != first) {
    pair: List<Condition> = [first.denied, second.denied]
    said = "{first.denied.phrase()} or {second.denied.phrase().trim_prefix("without ")}"
    expect describe(pair) == said
    others = Item.all.filter(item => item != first and item != second)
    for third in others {
      three = pair + [third.denied]
      expect describe(three) == "{said} or {third.denied.phrase().trim_prefix("without ")}"
      expect goal_in(describe(three)) == three
    }

    for other in neighbours + others.map(item => List.filled(1, item.wanted)) {
      for goal in [other + pair, pair + other, [first.denied] + other + [second.denied]] {
        expect goal_in(describe(goal)) == goal
      }
    }
  }
}
