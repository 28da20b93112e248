// A session as bytes: a heading, the session, and a checksum of both. It holds how things stand,
// and the steps of just two mornings, so it doesn't grow with the rest.
import bytes { Bytes }
import crc
import ./game { Game }
import ./memory { Lesson, Memory }
import ./names { Dog, Place }
import ./rule { Action, Rule, Sight }
import ./session { Session }
import ./situation { Condition, Situation, biscuit_ration }
import ./village/scenery
import ./village/village

// No game comes near this, so a larger file needn't be read.
pub const max_bytes = 100_000

const heading = "Eleven Dogs, One Morning\n"

data Saved {
  now: Situation,
  morning: Int,
  lessons: List<SavedLesson>,
  sights: List<SightKey>,
  places: List<Place>,
  cornered_by: List<Dog>,
  is_won: Bool,
  last_goal: List<Condition>?,
  last_steps: List<Action>,
  shortcuts_taken: Int,
  today: List<Action> = [],
  to_retrace: List<Action> = [],
}

Saved is Bytes { is_saved = true }

data SavedLesson { rule: RuleKey, first_morning: Int, times: Int, witnesses: List<Dog> }

// A key leaves out words and ranks, so that a game still opens after the village has been reworded
// or added to.
data RuleKey { place: Place, action: Action, when: List<Condition> }
data SightKey { place: Place, dog: Dog?, when: List<Condition> }

// Returns none for a session that `decode` would refuse. Only a game that began as a forged file
// can have a count that large.
pub fn encode(session: Session) -> List<u8>? {
  // It reads back as just the same session.
  claim if result is some(file) { decode(file) == session }

  saved = saved_from(session)
  if not is_in_range(saved) { return none }
  proof is_restored(session)
  sealed(bytes.encode(saved))
}

// Returns none if the file is damaged, or isn't a saved game.
pub fn decode(file: [u8]) -> Session? {
  claim never panics

  saved = try bytes.try_decode<Saved>(try unsealed(file))
  if is_in_range(saved) { session_from(saved) } else { none }
}

fn sealed(body: [u8]) -> List<u8> {
  claim unsealed(result) == body

  var file = copy heading.bytes
  file.extend(body)
  file.put_le32(crc.crc32(0, file))
  file
}

fn unsealed(file: [u8]) -> [u8]? {
  end = file.size - 4
  if try file.le32(end) != crc.crc32(0, file[..end]) { return none }
  file[..end].strip_prefix(heading)
}

// A file that opens is refused once any one byte of it has been changed.
pub proof fn a_changed_byte_is_noticed(file: [u8], changed: [u8], at: Size) {
  require at < file.size and changed.size == file.size and changed[at] != file[at]
  require every i in 0..file.size { i == at or changed[i] == file[i] }
  claim if decode(file) is not none { decode(changed) is none }

  end = file.size - 4
  if at < end { crc.crc32_shows_change(0, file[..end], at, changed[at]) }
}

fn saved_from(session: Session) -> Saved {
  memory = session.game.memory
  Saved {
    now: session.game.now,
    morning: memory.morning,
    lessons: memory.lessons.map(lesson => saved_lesson(lesson)),
    sights: memory.sights.map(sight => sight_key(sight)),
    places: memory.places,
    cornered_by: memory.cornered_by,
    is_won: session.is_won,
    last_goal: session.last_goal,
    last_steps: session.last_steps,
    shortcuts_taken: session.shortcuts_taken,
    today: session.game.today else [],
    to_retrace: session.game.to_retrace,
  }
}

fn session_from(saved: Saved) -> Session? {
  lessons = try lessons_from(saved.lessons)
  sights = try sights_from(saved.sights)
  memory = try Memory.restored(saved.morning, lessons, sights, saved.places, saved.cornered_by)
  game = try Game.restored(saved.now, memory, saved.today, saved.to_retrace)
  Session.restored(game, saved.is_won, saved.last_goal, saved.last_steps, saved.shortcuts_taken)
}

fn saved_lesson(lesson: Lesson) -> SavedLesson {
  Lesson { rule, first_morning, times, witnesses } = lesson
  SavedLesson { rule: rule_key(rule), first_morning, times, witnesses }
}

fn lessons_from(saved: [SavedLesson]) -> List<Lesson>? {
  claim every was: List<Lesson> {
    if was.size == saved.size and every i, lesson in was {
      village.rules.has(lesson.rule) and saved_lesson(lesson) == saved[i]
    } {
      result == was
    }
  }

  var lessons = List<Lesson>()
  for lesson in saved { lessons.push(try lesson_from(lesson)) }
  lessons
}

fn sights_from(keys: [SightKey]) -> List<Sight>? {
  claim every was: List<Sight> {
    if was.size == keys.size
        and every i, sight in was { scenery.sights.has(sight) and sight_key(sight) == keys[i] } {
      result == was
    }
  }

  var sights = List<Sight>()
  for key in keys { sights.push(try sight_from(key)) }
  sights
}

proof fn is_restored(session: Session) { claim session_from(saved_from(session)) == session }

proof fn keys_differ() {
  claim every one in village.rules {
    every other in village.rules { rule_key(one) != rule_key(other) or one == other }
  }

  claim every one in scenery.sights {
    every other in scenery.sights { sight_key(one) != sight_key(other) or one == other }
  }
}

fn lesson_from(saved: SavedLesson) -> Lesson? {
  claim every was: Lesson {
    if village.rules.has(was.rule) and saved_lesson(was) == saved { result == was }
  }

  proof keys_differ()
  SavedLesson { rule: key, first_morning, times, witnesses } = saved
  rule = try village.rules.first_where(known => rule_key(known) == key)
  Lesson { rule, first_morning, times, witnesses }
}

fn rule_key(rule: Rule) -> RuleKey {
  RuleKey { place: rule.place, action: rule.action, when: rule.when }
}

fn sight_key(sight: Sight) -> SightKey {
  SightKey { place: sight.place, dog: sight.dog, when: sight.when }
}

fn sight_from(key: SightKey) -> Sight? {
  claim every was in scenery.sights {
    if sight_key(was) == key { result == was }
  }

  scenery.sights.first_where(known => sight_key(known) == key)
}

// Anyone can forge a checksum. So refuse a count that could overflow, and a list that's longer than
// play could make it, since the planner would crawl.
fn is_in_range(saved: Saved) -> Bool {
  is_count(saved.morning)
    and is_count(saved.shortcuts_taken)
    and saved.lessons.all(lesson => is_count(lesson.times) and is_distinct(lesson.witnesses))
    and is_distinct(saved.sights)
    and is_distinct(saved.places)
    and is_distinct(saved.cornered_by)
    and (saved.last_goal is not some(goal)
      or (is_distinct(goal) and goal.all(part => is_askable(part))))
}

// This leaves room for more steps than anyone could take.
fn is_count(count: Int) -> Bool { 0 <= count <= 1 << 62 }

fn is_distinct<T: Key + Copy>(items: [T]) -> Bool { Set.of(items).size == items.size }

fn is_askable(condition: Condition) -> Bool {
  match condition {
    :biscuits(count) => 1 <= count <= biscuit_ration
    :from(minute) | :by(minute) => 0 <= minute <= 24 * 60
    :at(_) | :so(_) | :not_so(_) | :no_biscuits => true
  }
}
