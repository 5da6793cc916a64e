// These tests run the real main on a simulated machine.
import server/scenarios { CommandResult, read_file, run_command, write_file }
import ./reader/printed { prose }

fn with_tool(scene: fn()) { scenarios.run(main, autostart: false, scene) }

test "an edition is the same page each time, printed or saved" with scenarios {
  set_time_limit(120s)
  with_tool(() => {
    printed = run_command("--edition 1")
    expect printed.exit_code == 0 and printed.stdout.starts_with("<svg ")
    expect run_command("-e 1 -o page.svg") == CommandResult {}
    expect read_file("page.svg") == printed.stdout
    expect run_command("-e 2").stdout != printed.stdout
  })
}

test "a wrong option exits with 2, and a page that can't be saved with 1" with scenarios {
  set_time_limit(120s)
  with_tool(() => {
    expect run_command("--edition -1").exit_code == 2
    expect run_command("--edition nut").exit_code == 2
    expect run_command("--help").stdout.contains("--edition")
    expect run_command("-e 1 -o missing/page.svg") == CommandResult {
      exit_code: 1,
      stderr: "coconut: \"missing/page.svg\": no such file or folder\n",
    }
  })
}

test "a solution is the same page each time, printed or saved" with scenarios {
  set_time_limit(120s)
  with_tool(() => {
    printed = run_command("--edition 7 --solution")
    expect printed.exit_code == 0 and printed.stdout.contains(">SOLUTION<")
    expect run_command("--edition 7 --solution --out solution.svg") == CommandResult {}
    expect read_file("solution.svg") == printed.stdout
  })
}

test "a solution with no edition exits with 2, and one that can't be saved with 1" with scenarios {
  set_time_limit(120s)
  with_tool(() => {
    refused = run_command("--solution --out solution.svg")
    expect refused.exit_code == 2 and refused.stderr.contains("--edition is needed")
    expect refused.stdout == "" and read_file("solution.svg") is none
    expect run_command("--edition 7 --solution --out missing/solution.svg") == CommandResult {
      exit_code: 1,
      stderr: "coconut: \"missing/solution.svg\": no such file or folder\n",
    }
  })
}

test "the help lists each option, and saves nothing" with scenarios {
  with_tool(() => {
    help = """
      usage: coconut [options]
      Prints a newspaper's front page as SVG. It charts a drifting coconut, whose fate you can work
      out.
        -e, --edition N  print this edition, and not one at random
        --solution       print that edition's next paper, with the worked solution
        -o, --out FILE   save the page in this file (- for standard input or output)
        -h, --help

      """
    expect run_command("--help") == CommandResult { stdout: help }
    expect run_command("--out page.svg --help").stdout == help and read_file("page.svg") is none
  })
}

test "a page replaces what was in its file" with scenarios {
  set_time_limit(120s)
  with_tool(() => {
    write_file("page.svg", "Yesterday's news\n")
    expect run_command("-e 0 -o page.svg") == CommandResult {}
    saved = read_file("page.svg") else panic("no page")
    expect saved.starts_with("<svg ") and not saved.contains("Yesterday's news")
    words = prose(saved)
    for phrase in [
      "The Leeward Herald",
      "8 DAYS LEFT",
      "No. 0 WEDNESDAY, MARCH 11, 1925",
      "in hexagon U17,",
      "March 17 it struck",
      "(N25), and was wrecked.",
    ] {
      expect words.contains(phrase)
    }
  })
}

test "a command that's refused names its mistake, and saves nothing" with scenarios {
  (options, mistake) = each(
    ("--edition 18446744073709551616", "--edition"),
    ("--edition nut", "integer"),
    ("--edition 7 --colour", "--colour"),
  )

  with_tool(() => {
    refused = run_command("{options} --out page.svg")
    expect refused.exit_code == 2 and refused.stderr.contains(mistake)
    expect refused.stdout == "" and read_file("page.svg") is none
  })
}
