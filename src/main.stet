// coconut [--edition N] [--out FILE]
import cli
import io
import ./page

const random_editions = 1_000_000

// Prints a newspaper's front page as SVG. It charts a drifting coconut, whose fate you can work
// out.
data Options {
  edition: u64?,         // print this edition, and not one at random
  out: cli.FileOrDash?,  // save the page in this file
}

Options is cli.Cli { edition as "-e --edition N", out as "-o --out FILE" }

fn main() -> u8 {
  options = cli.read<Options>("coconut") catch e { return cli.report(e) }
  edition = options.edition else u64(1 + Random.below(random_editions))
  front_page = page.print(edition)
  io.save_or_print(options.out?.path(), add => add(front_page)) catch e {
    return io.report(1, "coconut: {e}")
  }

  0
}
