// coconut [--edition N [--solution]] [--out FILE]
import cli
import io
import ./page
import ./solution

const random_editions = 1_000_000

// Prints a newspaper's front page as SVG. It charts a drifting coconut, whose fate you can work
// out.
data Options {
  edition: u64?,         // print this edition, and not one at random
  solution: Bool,        // print that edition's next paper, with the worked solution
  out: cli.FileOrDash?,  // save the page in this file
} where not solution or edition is not none, "--edition is needed with --solution"

Options is cli.Cli { edition as "-e --edition N", out as "-o --out FILE" }

fn main() -> u8 {
  options = cli.read<Options>("coconut") catch e { return cli.report(e) }
  edition = options.edition else u64(1 + Random.below(random_editions))
  sheet = if options.solution { solution.print(edition) } else { page.print(edition) }
  io.save_or_print(options.out?.path(), add => add(sheet)) catch e {
    return io.report(1, "coconut: {e}")
  }

  0
}
