test "prose and list entries fill 78 columns, and no more" {
  words = "{"x".repeat(each(1..=30))} ".repeat(60) + "{"y ".repeat(100)}end"
  var page = Page.new()
  page.say(words)
  page.item(words)
  expect page.lines.all(line => line.char_count() <= 78)
  expect page.lines.any(line => line.char_count() >= 77)
  expect page.lines.join(" ").words().list() == "{words} {words}".words().list()
}
