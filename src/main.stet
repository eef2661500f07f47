must not panic

import cli
import io
import ./contest { Contest }
import ./session { Session }

// Sell plantain chips to a line of buses, against three rivals. Type help while you play.
data Options {
  seed: u32?,  // play the same traffic and passengers again
}

Options is cli.Cli { seed as "--seed N" }

fn print_lines(lines: [Text]) {
  for line in lines { Console.print(line) }
}

fn play(seed: u32) {
  var session = Session(Contest.draw(seed)), input = io.stdin()
  Console.print("Seed {seed}")
  print_lines(session.opening())
  while not session.is_over() {
    Console.print("Your move?")
    line = input.read_line() else break
    print_lines(session.respond(line.utf8_lossy()))
  }

  print_lines(session.closing())
}

fn main() -> u8 {
  options = cli.read<Options>("chips") catch e { return cli.report(e) }
  seed = options.seed else u32(Random.below(100_000))
  play(seed) catch e { return io.report(2, "chips: {e}") }
  0
}
