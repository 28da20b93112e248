// Reads the situation that a player names, such as "the church by nine with the sausage".
import ./names { Fact, Place }
import ./situation { Condition, biscuit_ration }
import ./words { Puzzled, Words }

// Reads to the end of the line. A word that isn't understood is never skipped, since he would then
// set off to do something that wasn't asked. `start` has any parts that have been read already.
pub fn read_goal(edit words: Words, take start: List<Condition> = []) -> List<Condition> {
  var goal = start, sense = Sense.wanted
  while goal.is_empty() or not words.is_done() {
    sense = read_sense(edit words, if goal.is_empty() { none } else { sense })
    if read_circumstance(edit words, is_denied: sense is :no | :without) is some(conditions) {
      goal.append(conditions)
      if sense == :listed { sense = :wanted }
    } else if words.read_thing() is some(thing) {
      goal.push(condition(thing.is_carried, sense == :wanted))
    } else {
      goal.push(read_biscuits(edit words, is_without: sense != :wanted))
    }
  }

  distinct = Set.of(goal).keys()
  if distinct.count(part => part is :at(_)) > 1 {
    fail Puzzled { message: "He can only be asked to end up in one place." }
  }

  distinct
}

// Whether a part of a request is wanted or denied. "Without" carries on through a list of things,
// as in "without the ball and the letter", and a part that comes where the next of them would is
// `listed`. "No" only carries over an "or".
type Sense = wanted | no | without | listed

// Reads the words that lead into a part. `previous` is none for the first.
fn read_sense(edit words: Words, previous: Sense?) -> Sense {
  if previous is some(denial) and denial != :wanted and words.read("or") {
    words.read("without, with no, no")
    return if denial == :no { :no } else { :without }
  }

  is_but = previous is not none and words.read("but")
  if previous is not none and not is_but { words.read("and") }
  if words.read("without") { return :without }
  if words.read("with no, no") { return :no }
  if words.read("with, carrying, holding") or is_but { return :wanted }
  if previous is some(:without | :listed) { :listed } else { :wanted }
}

// Anything but what he carries.
fn read_circumstance(edit words: Words, is_denied: Bool) -> List<Condition>? {
  if not is_denied and read_where_or_when(edit words) is some(conditions) { return conditions }
  if read_state(edit words) is some((fact, is_so)) { return [condition(fact, is_so != is_denied)] }
  if is_denied or not words.read("tiny penned, tiny shut in") { return none }
  [:so(:tiny_in_yard), :not_so(:yard_gate_open)]
}

fn condition(fact: Fact, is_so: Bool) -> Condition {
  if is_so { :so(fact) } else { :not_so(fact) }
}

fn read_where_or_when(edit words: Words) -> List<Condition>? {
  if words.read("by") { return [:by(read_time(edit words))] }
  if words.read("before") { return [:by(read_time(edit words) - 1)] }
  if words.read("from") { return read_span(edit words, read_time(edit words)) }
  if words.read("after") { return read_span(edit words, read_time(edit words) + 1) }

  // "The garden" is a place, but "the garden gate" isn't.
  if words.is_next(Words.read_gate) { return none }

  has_preposition = words.read("to, back to, at, in, into, on")
  if words.read_place() is some(place) { return [:at(place)] }
  if not has_preposition { return none }
  time = read_time(edit words)
  [:from(time), :by(time)]
}

// It may have an end, as in "from 8:20 to 8:24".
fn read_span(edit words: Words, first: Int) -> List<Condition> {
  has_end = words.is_next((edit ahead) => if ahead.read("to") { ahead.read_time() } else { none })
  if not has_end { return [:from(first)] }
  words.read("to")
  [:from(first), :by(read_time(edit words))]
}

fn read_time(edit words: Words) -> Int {
  time = words.read_time() else fail words.puzzled()

  // In "at eight twenty two biscuits", there's no telling whose the "two" is.
  if words.runs_on_to("biscuit, biscuits") { fail words.puzzled() }
  time
}

// The state of a gate, a dog or the like, and whether it's wanted so or not so.
fn read_state(edit words: Words) -> (Fact, Bool)? {
  if words.read_gate() is some(gate) {
    if words.read("open") { return (gate.is_open, true) }
    if words.read("shut, closed") { return (gate.is_open, false) }
    fail Puzzled { message: "Say whether {gate.title} is to be open or shut." }
  }

  if words.read("letter delivered, letter posted") { return (:has_letter, false) }
  if words.read("sheep out") { return (:sheep_loose, true) }
  for fact in Fact.all {
    if fact is :has_letter | :has_sausage | :has_lavender | :has_ball { continue }
    if words.read_printed(fact.so.trim_prefix("with ")) { return (fact, true) }
    if not words.read_printed(fact.not_so.trim_prefix("with ")) { continue }

    // "The sheep in the lane" are anything but in.
    if fact == :sheep_loose and Place.all.any(place => words.runs_on_to(place.aliases)) {
      fail words.puzzled()
    }

    return (fact, false)
  }

  none
}

fn read_biscuits(edit words: Words, is_without: Bool) -> Condition {
  count = if is_without {
    words.read("any")
    0
  } else {
    words.read_number() else 1
  }

  if not words.read("biscuit, biscuits") { fail words.puzzled() }
  if count > biscuit_ration {
    fail Puzzled { message: "He is only issued with three biscuits." }
  }

  words.read("left")
  if count == 0 { :no_biscuits } else { :biscuits(count) }
}
