import ./situation { clock }

fn time_in(line: Str) -> Text {
  var words = Words(line)
  time = words.read_time() else return "no time"
  if words.is_done() { clock(time) } else { "{clock(time)} and more" }
}

test time_in {
  "nine"                    => "9:00"
  "9"                       => "9:00"
  "9am"                     => "9:00"
  "Nine o'clock."           => "9:00"
  "8:40"                    => "8:40"
  "8.05 a.m."               => "8:05"
  "0820"                    => "8:20"
  "eight forty-five"        => "8:45"
  "eight oh five"           => "8:05"
  "half past eight"         => "8:30"
  "a quarter to nine"       => "8:45"
  "twenty past"             => "8:20"
  "ten minutes to"          => "8:50"
  "nine to the church"      => "9:00 and more"
  "nine with two biscuits"  => "9:00 and more"
  "8:60"                    => "no time"
  "8:5"                     => "no time"
  "25"                      => "no time"
  "half"                    => "no time"
  "99999999999999999999999" => "no time"
  "sausage"                 => "no time"
  ""                        => "no time"
}

test "every time on the clock reads back" {
  minute = each(480..=540)
  expect time_in(clock(minute)) == clock(minute)
}

test "everything can be called by its title" {
  for place in Place.all {
    var words = Words(place.title)
    expect words.read_place() == place and words.is_done()
  }

  for gate in Gate.all {
    var words = Words(gate.title)
    expect words.read_gate() == gate and words.is_done()
  }

  for dog in Dog.all {
    var words = Words(dog.title)
    expect words.read_dogs() == [dog] and words.is_done()
  }
}

test "the longest name is the one that's read" {
  var words = Words("church yard, church porch")
  expect words.read_place() == :churchyard and words.read_place() == :church and words.is_done()
}

test "a word that would upset the terminal isn't repeated" {
  expect not Words("\u{1b}[2J").puzzled().message.has_controls()
}

fn in_words(number: Int) -> Text {
  if number < 20 { return small_numbers[number] }
  units = if number % 10 == 0 { "" } else { "-{small_numbers[number % 10]}" }
  "{tens[number / 10 - 2]}{units}"
}

test "every minute of the morning can be said from either hour, however that's written" {
  minute = each(1..60)
  time = clock(480 + minute)
  for hour in ["eight", "8", "8am", "8 a.m.", "8:00", "8.00", "eight o'clock", ""] {
    expect time_in("{in_words(minute)} past {hour}") == time
  }

  for hour in ["nine", "9", "9am", "9 a.m.", "9:00", "9.00", "nine o'clock", ""] {
    expect time_in("{in_words(60 - minute)} to {hour}") == time
  }
}

test "a number by itself is a time only if it's on a clock's face" {
  number = each(0..70)
  time = if 1 <= number <= 12 { "{number}:00" } else { "no time" }
  expect time_in("{number}") == time and time_in(in_words(number)) == time
}

test "looking ahead never moves on, and an attempt only does if it finds something" {
  var words = Words("to the ball")
  expect words.attempt((edit ahead) => if ahead.read("to") { ahead.read_place() } else { none })
    is none
  expect words.read("to") and words.is_next(Words.read_thing)
  expect words.attempt(Words.read_thing) == :ball and words.is_done()
}
