// These tests run the real main on a simulated machine.
import server/scenarios { CommandResult, read_file, run_command }

fn with_tool(scene: fn()) { scenarios.run(main, autostart: false, scene) }

test "an edition is the same page each time, printed or saved" with scenarios {
  set_time_limit(120s)
  with_tool(() => {
    printed = run_command("--edition 1")
    expect printed.exit_code == 0 and printed.stdout.starts_with("<svg ")
    expect run_command("-e 1 -o page.svg") == CommandResult {}
    expect read_file("page.svg") == printed.stdout
    expect run_command("-e 2").stdout != printed.stdout
  })
}

test "a wrong option exits with 2, and a page that can't be saved with 1" with scenarios {
  set_time_limit(120s)
  with_tool(() => {
    expect run_command("--edition -1").exit_code == 2
    expect run_command("--edition nut").exit_code == 2
    expect run_command("--help").stdout.contains("--edition")
    expect run_command("-e 1 -o missing/page.svg") == CommandResult {
      exit_code: 1,
      stderr: "coconut: \"missing/page.svg\": no such file or folder\n",
    }
  })
}

test "a solution is the same page each time, printed or saved" with scenarios {
  set_time_limit(120s)
  with_tool(() => {
    printed = run_command("--edition 7 --solution")
    expect printed.exit_code == 0 and printed.stdout.contains(">SOLUTION<")
    expect run_command("--edition 7 --solution --out solution.svg") == CommandResult {}
    expect read_file("solution.svg") == printed.stdout
  })
}

test "a solution with no edition exits with 2, and one that can't be saved with 1" with scenarios {
  set_time_limit(120s)
  with_tool(() => {
    refused = run_command("--solution --out solution.svg")
    expect refused.exit_code == 2 and refused.stderr.contains("--edition is needed")
    expect refused.stdout == "" and read_file("solution.svg") is none
    expect run_command("--edition 7 --solution --out missing/solution.svg") == CommandResult {
      exit_code: 1,
      stderr: "coconut: \"missing/solution.svg\": no such file or folder\n",
    }
  })
}
