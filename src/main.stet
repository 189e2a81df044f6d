// Reads the writer's lines from standard input, and prints the editor's answers.
import cli
import io
import ./session { Session }

// Describe a locked room to a weary editor, who looks for the dullest way out of it.
data Options {}

Options is cli.Cli

fn correspond() {
  Console.print(session.welcome)
  var letters = Session.new(), input = io.stdin()
  while input.read_line() is some(line) {
    print_lines(letters.answer(line.utf8_lossy()))
    if letters.is_over { return }
  }

  print_lines(letters.send_if_changed())
}

fn print_lines(lines: [Text]) {
  for line in lines { Console.print(line) }
}

fn main() -> u8 {
  _ = cli.read<Options>("editor") catch e { return cli.report(e) }
  correspond() catch e { return io.report(2, "editor: {e}") }
  0
}
