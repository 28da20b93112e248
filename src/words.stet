// Reads a typed line a phrase at a time. Each `read_` method moves on only if it finds something.
import ./names { Dog, Gate, Place, Thing }
import ./situation { eight, nine }

// A line that can't be understood, and what to tell the player.
pub data Puzzled { message: Text }

// `pauses` has the position of each word that follows a comma or a semicolon. No phrase, number or
// time runs across one.
pub type Words { words: List<Text>, pauses: Set<Int>, at: Size }

const ignored: List<Text> = ["the", "a", "an", "some", "his", "my", "please"]
const punctuation = ascii_set(" \t\r!?\"-")
const pause_marks = ascii_set(",;")

pub fn Words.new(line: Str) -> Words {
  plain = line.lower_ascii().replace("'", "").replace("’", "").replace("a.m", "am")
  var words = List<Text>(), pauses = Set<Int>()
  for clause in plain.split_in(pause_marks) {
    for part in clause.split_in(punctuation) {
      word = part.trim_chars(".")
      if not word.is_empty() and not ignored.has(word) { words.push(word) }
    }

    pauses.add(words.size)
  }

  Words { words, pauses, at: 0 }
}

pub fn Words.is_done(self) -> Bool { @at == @words.size }

// The end of the line is a pause too.
fn Words.is_at_pause(self) -> Bool { @pauses.has(@at) }

pub fn Words.skip_rest(edit self) { @at = @words.size }

// For when the next word fits nowhere.
pub fn Words.puzzled(self) -> Puzzled {
  word = @words.get(@at)
    else return Puzzled { message: "Norris waits for the rest of the sentence." }
  shown = if word.has_controls() or word.size > 30 { "that word" } else { "\"{word}\"" }
  Puzzled { message: "Norris can make nothing of {shown} there. Try \"help\"." }
}

pub fn Words.finish(self) {
  if not @is_done() { fail @puzzled() }
}

// Returns what `read` finds. If that's none, it goes back to where it was.
pub fn Words.attempt<T>(edit self, read: fn(edit Words) -> T?) -> T? {
  start = @at
  found = read(edit self)
  if found is none { @at = start }
  found
}

// Whether `read` would find something, without moving on. Like `attempt`, it winds back, since a
// copy of the words would make a long line take quadratic time.
pub fn Words.is_next<T>(edit self, read: fn(edit Words) -> T?) -> Bool {
  start = @at
  found = read(edit self)
  @at = start
  found is not none
}

// Reads the longest of these phrases, which are separated by commas.
pub fn Words.read(edit self, phrases: Str) -> ignorable Bool {
  size = @size_of_longest(phrases)
  @at += size
  size > 0
}

// Whether one of these phrases comes next, with no pause before it.
pub fn Words.runs_on_to(self, phrases: Str) -> Bool {
  not @is_at_pause() and @size_of_longest(phrases) > 0
}

fn Words.read_on(edit self, phrases: Str) -> ignorable Bool {
  not @is_at_pause() and @read(phrases)
}

fn Words.size_of_longest(self, phrases: Str) -> Size {
  var longest = 0
  for phrase in phrases.split(',') {
    wanted = phrase.words().list()
    next = @words[@at..].first_items(wanted.size)
    if next.size == wanted.size
        and every i in 0..next.size { next[i] == wanted[i] }
        and every i in 1..next.size { not @pauses.has(@at + i) } {
      longest = max(longest, wanted.size)
    }
  }

  longest
}

// Reads a phrase that's written as the game prints it, with capitals and articles.
pub fn Words.read_printed(edit self, phrase: Str) -> Bool { @read(Words(phrase).words.join(" ")) }

pub fn Words.read_place(edit self) -> Place? {
  for place in Place.all {
    if @read(place.aliases) { return place }
  }

  none
}

pub fn Words.read_gate(edit self) -> Gate? {
  for gate in Gate.all {
    if @read(gate.aliases) { return gate }
  }

  none
}

pub fn Words.read_thing(edit self) -> Thing? {
  for thing in Thing.all {
    if @read(thing.aliases) { return thing }
  }

  none
}

// Returns each dog that the name fits, since a breed may have more than one.
pub fn Words.read_dogs(edit self) -> List<Dog>? {
  for dog in Dog.all {
    if @read(dog.name) { return [dog] }
    if @read(dog.breed.lower_ascii()) { return Dog.all.filter(other => other.breed == dog.breed) }
  }

  none
}

const small_numbers: List<Text> = ["zero", "one", "two", "three", "four", "five", "six", "seven"]
  + ["eight", "nine", "ten", "eleven", "twelve", "thirteen", "fourteen", "fifteen", "sixteen"]
  + ["seventeen", "eighteen", "nineteen"]

const tens: List<Text> = ["twenty", "thirty", "forty", "fifty", "sixty"]

// In digits, or in words up to sixty-nine.
pub fn Words.read_number(edit self) -> Int? {
  word = copy try @words.get(@at)
  if tens.find(word) is some(index) {
    @at += 1
    for units in 1..=9 {
      if @read_on(small_numbers[units]) { return 20 + 10 * index + units }
    }

    return 20 + 10 * index
  }

  number = try (small_numbers.find(word) else digits(word))
  @at += 1
  number
}

fn Words.read_number_on(edit self) -> Int? {
  if @is_at_pause() { none } else { @read_number() }
}

fn digits(word: Str) -> Int? { Int.of(try word.to_u64()) }

// Returns minutes after midnight, for "8:40", "nine o'clock", "ten to nine", "half past" and so on.
pub fn Words.read_time(edit self) -> Int? {
  time = try (@read_clock_face() else @attempt(offset_time) else @attempt(time_with_hour_first))
  @read("am, sharp")
  time
}

// "8:40", "8.40", "0840" or "9am".
fn Words.read_clock_face(edit self) -> Int? {
  word = try @words.get(@at)
  figures = word.trim_suffix("am").replace(":", "").replace(".", "")
  number = try digits(figures)
  time = try match figures.size {
    1 | 2 if word.ends_with("am") => spoken_time(number, 0)
    3 | 4 => time_of(number / 100, number % 100)
    else => none
  }

  @at += 1
  time
}

// The next three may move on and find nothing, so they're only called within `attempt`.

// "Ten to nine" or "half past". With no hour, it's between eight and nine.
fn offset_time(edit words: Words) -> Int? {
  minutes = if words.read("half") {
    30
  } else if words.read("quarter") {
    15
  } else {
    try words.read_number()
  }

  words.read_on("minutes, minute")
  if minutes >= 60 { return none }
  if words.read_on("past") { return (words.attempt(whole_hour) else eight) + minutes }
  if not words.read_on("to") { return none }
  hour = if words.is_at_pause() { nine } else { try whole_hour(edit words) }
  hour - minutes
}

// A time that's on the hour, with no pause before it.
fn whole_hour(edit words: Words) -> Int? {
  if words.is_at_pause() { return none }
  time = try (words.read_clock_face() else spoken_time(try words.read_number(), 0))
  if time % 60 != 0 { return none }
  words.read("oclock")
  time
}

// "Nine", "nine o'clock", "eight forty" or "eight oh five".
fn time_with_hour_first(edit words: Words) -> Int? {
  hour = try words.read_number()
  if words.read("oclock") { return spoken_time(hour, 0) }
  words.read_on("oh")
  spoken_time(hour, words.read_number_on() else 0)
}

// Whoever says "twenty" means minutes, and not eight in the evening.
fn spoken_time(hour: Int, minute: Int) -> Int? {
  if hour <= 12 { time_of(hour, minute) } else { none }
}

fn time_of(hour: Int, minute: Int) -> Int? {
  if 1 <= hour <= 23 and 0 <= minute <= 59 { hour * 60 + minute } else { none }
}
