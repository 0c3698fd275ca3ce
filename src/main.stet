// one-word-each [--seed N]
//
// Reads the player's lines, and prints the answers. Only this module uses ports.
import cli
import io
import ./afterword
import ./dialog
import ./game { Game }
import ./secrecy

// Tell a story in alternating words, with a partner who has a plot in mind.
data Options {
  seed: Int?,  // play the same opening again
}

Options is cli.Cli { seed as "--seed N" }

// A fresh seed is kept short, so that it's easy to type again.
const fresh_seeds = 1_000_000

fn print(lines: [Text]) {
  for line in lines { Console.print(line) }
}

fn main() -> u8 {
  options = cli.read<Options>("one-word-each") catch e { return cli.report(e) }
  seed = options.seed else Random.below(fresh_seeds)
  var session = Game.new(seed), input = io.stdin()
  print(dialog.greeting(session))
  loop {
    line = input.read_line() catch e { return io.report(2, "one-word-each: {e}") }
    typed = dialog.read((line else break).utf8_lossy())
    if typed == :end { break }
    print(dialog.answer(edit session, typed))
  }

  print(afterword.lines(session) + ["", "For this opening again, use --seed {seed}."])
  0
}
