// Eleven Dogs, One Morning. Reads a command from each line of input, and prints the reply.
import cli
import io
import ./page { Page }
import ./sitting { Sitting }

// A postman, a time loop and eleven dogs. Type "help" once it has started.
data Options {}

Options is cli.Cli

// A blank line follows each reply.
fn print(page: Page) {
  if page.lines.is_empty() { return }
  for line in page.lines { Console.print(line) }
  Console.print("")
}

fn main() -> u8 {
  _ = cli.read<Options>("eleven-dogs") catch e { return cli.report(e) }
  var sitting = Sitting.new(), input = io.stdin()
  print(sitting.opening())
  while not sitting.is_over() {
    next = input.read_line() catch e { return io.report(2, "eleven-dogs: {e}") }
    line = next else break
    print(sitting.reply(line.utf8_lossy()))
  }

  0
}
