// Eleven Dogs, One Morning. Reads a command from each line of input, and prints the reply.
import cli
import io
import system
import ./page { Page }
import ./save_file { SaveFile }
import ./sitting { Sitting }

// A postman, a time loop and eleven dogs. Type "help" once it has started.
// Type "save NAME" to keep the game in NAME.save, in the current folder. From
// then on it saves itself. With no NAME here, a new game starts.
data Options {
  name: Text?,  // the saved game to carry on with
}

Options is cli.Cli { name as "NAME" }

// A blank line follows each reply.
fn print(page: Page) {
  if page.lines.is_empty() { return }
  for line in page.lines { Console.print(line) }
  Console.print("")
}

fn main() -> u8 {
  options = cli.read<Options>("eleven-dogs") catch e { return cli.report(e) }
  typed = options.name else return play(Sitting.new())
  name = save_file.name_from(typed) else return refuse(save_file.name_rule)
  file = SaveFile.open(name) catch problem {
    return refuse(match problem {
      :missing => "The game \"{name}\" is missing: there's no {name}.save in this folder."
      :damaged => "{name}.save is damaged, or isn't a saved game."
      :in_use => "The game \"{name}\" is in use by another copy of this program."
      :unreadable(e) => "The game \"{name}\" can't be read: {e}"
    })
  }

  play(Sitting.carrying_on(file))
}

fn refuse(why: Str) -> u8 { io.report(2, "eleven-dogs: {system.unquoted_line(why)}") }

fn play(take sitting: Sitting) -> u8 {
  var input = io.stdin()
  print(sitting.opening())
  while not sitting.is_over() {
    next = input.read_line() catch e { return io.report(2, "eleven-dogs: {e}") }
    line = next else {
      print(sitting.end_of_input())
      break
    }

    print(sitting.reply(line.utf8_lossy()))
  }

  0
}
