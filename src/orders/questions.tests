// Questions, and looking at things.
import /src/command { Question }
import /src/playing { obey_line, type_into }
import /src/session { Session }
import ./walks { to_green, to_porch }

table heading(question: Question) -> Str {
  :look  => "THE CHURCH"
  :bag   => "He has the sausage, the lavender and 0 biscuits."
  :notes => "What he has learned."
  :dogs  => "  Pickle the terrier"
  :map   => "Where he has been"
  :steps => "His last shortcut"
  :help  => "Things to do"
}

test "each question gets its own answer, which fits the screen" {
  question = each(Question.all)
  var session = Session.new()
  type_into(edit session, "{to_porch}; whistle; get to the church with the sausage; again; again")
  lines = obey_line(edit session, question.name)
  expect lines[0].starts_with(heading(question))
  expect lines.all(line => line.char_count() <= 78)
}

test "looking at the map or the docket shows it, and looking at the bridge shows the scene" {
  var session = Session.new()
  type_into(edit session, "{to_green}; lane; bridge")
  expect type_into(edit session, "look at the map")
    .starts_with("Where he has been, and where the ways lead.")
  expect type_into(edit session, "examine the docket")
    .starts_with("He has the letter and 2 biscuits. The docket says: COLLECT one sausage")
  expect type_into(edit session, "look at the bridge").starts_with("THE BRIDGE A packhorse bridge")
}
