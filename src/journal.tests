import ./playing { game_after, to_church, to_green }

fn after_two_mornings() -> Memory { game_after([:go(:street), :go(:green)] + to_green).memory }

test "the notes put an exception before the rule that it's an exception to" {
  var page = Page.new()
  notes(edit page, after_two_mornings())
  expect page.lines[2..] == [
    "At the post office:",
    "  go to the High Street: 2 minutes (morning 1)",
    "In the High Street:",
    "  go to the green, with Pickle fed: 3 minutes (morning 2)",
    "  go to the green: CORNERED by Pickle (morning 1)",
    "  give Pickle a biscuit, with Pickle unfed: paid Pickle his toll, 1 minute",
    "    (morning 2)",
  ]
}

test "only the dogs that he has met are listed" {
  var page = Page.new()
  dogs(edit page, after_two_mornings())
  expect page.lines == [
    "  Pickle the terrier, seen in the High Street. Has cornered him.",
    "  Major the Alsatian, seen in the High Street.",
    "  Bishop the bloodhound, seen on the green.",
    "He has 8 dogs still to meet.",
  ]
}

test "the map stops one step beyond where he has been" {
  var page = Page.new()
  map(edit page, after_two_mornings())
  expect page.lines[1..] == [
    "  The post office: the High Street",
    "  The High Street: the post office, the butcher's*, the green",
    "  The green: the High Street, the alley*, the garden*, Mill Lane*",
  ]
}

test "the notes don't give away the sheep" {
  var page = Page.new()
  notes(edit page, game_after(to_green + to_church).memory)
  expect page.lines.any(line => line.contains("give Salt a biscuit, with Salt unfed:"))
}
