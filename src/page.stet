// A reply to the player, as whole lines that fit a terminal.
import unicode/wrapping

const width = 78

pub type Page { pub readonly lines: List<Text> }

pub fn Page.new() -> Page { Page { lines: [] } }

pub fn Page.of(prose: Str) -> Page {
  var page = Page.new()
  page.say(prose)
  page
}

// Adds prose, in which only a blank line ends a paragraph. Empty prose adds nothing.
pub fn Page.say(edit self, prose: Str) {
  if prose.is_empty() { return }
  for index, paragraph in prose.split_text("\n\n") {
    if index > 0 { @gap() }
    @lines.append(wrapped(paragraph.replace("\n", " "), width))
  }
}

// Adds an entry of a list, with its later lines indented under it.
pub fn Page.item(edit self, text: Str) {
  for index, line in wrapped(text, width - 4) {
    @lines.push(if index == 0 { "  {line}" } else { "    {line}" })
  }
}

// Adds lines that are laid out already.
pub fn Page.show(edit self, text: Str) {
  for line in text.lines() { @lines.push(line) }
}

// Puts a short line above all the rest.
pub fn Page.begin_with(edit self, line: Str) { @lines.insert(0, line) }

pub fn Page.gap(edit self) {
  if @lines.last() is some(last) and last != "" { @lines.push("") }
}

fn wrapped(text: Str, columns: Int) -> List<Text> {
  wrapping.at_spaces(text, F64(columns), word => F64(word.char_count()))
}

// Such as "a, b and c".
pub fn series(items: [Text], last_joint: Str = " and ") -> Text {
  if items.size < 2 { return items.join("") }
  "{items[..items.size - 1].join(", ")}{last_joint}{items[items.size - 1]}"
}

pub fn capitalized(text: Str) -> Text {
  first = text.first_chars(1)
  "{first.upper_ascii()}{text[first.size..]}"
}

expect series([]) == "" and series(["a"]) == "a" and series(["a", "b", "c"]) == "a, b and c"
expect capitalized("the green") == "The green" and capitalized("") == ""
