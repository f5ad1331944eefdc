// The options' defaults and limits, and which of them go together.
import server/scenarios { run_command, write_file }
import ../main { advice_commands, draw_or_hit, one_final, refused, with_tool }

test "options that are left out have the README's defaults" with scenarios {
  (command, defaults) = each(
    ("card", "--ends 8 --gap 4 --shot 50 --min-ends 100"),
    ("table", "--ends 8 --gap 8"),
    ("advise --end 3 --lead 1", "--ends 8 --shot 50 --min-ends 100"),
  )
  with_tool(() => {
    plain = run_command("{command} small.csv")
    expect plain.exit_code == 0 and plain == run_command("{command} small.csv {defaults}")
  })
}

test "--gap gives a row to every lead that's no wider" with scenarios {
  command = each("card", "table")
  gap = each(0, 5, 20)
  with_tool(() => {
    lines = run_command("{command} small.csv --ends 2 --gap {gap}").stdout.lines()
    expect lines.count(line => line.starts_with("up ")) == 2 * gap
    expect lines.count(line => line.starts_with("level ")) == 2
    expect lines.count(line => line.starts_with("down ")) == 2 * gap
  })
}

test "--ends and --gap stop at their limits, in every command" with scenarios {
  (command, option, lowest, limit) = each(
    ("card", "--ends", 1, 30),
    ("table", "--ends", 1, 30),
    ("table --exact", "--ends", 1, 30),
    ("advise --end 1 --lead 0", "--ends", 1, 30),
    ("card", "--gap", 0, 240),
    ("table", "--gap", 0, 240),
    ("table --exact", "--gap", 0, 240),
  )
  with_tool(() => {
    write_file("club.csv", one_final)
    expect run_command("{command} club.csv {option} {limit}").exit_code == 0
    for value in ["{limit + 1}", "888", "2147483647", "2147483648", "8".repeat(25)] {
      expect run_command("{command} club.csv {option} {value}")
        == refused(2, "{option} must be {lowest} to {limit} (see --help)")
    }
  })
}

test "--end and --lead aren't held to those limits" with scenarios {
  options = each(
    "--end 31 --lead 0",
    "--end 2147483647 --lead 0",
    "--end 1 --lead 2147483647",
    "--end 1 --lead -2147483648",
  )
  with_tool(() => {
    expect run_command("advise small.csv {options}").exit_code == 0
  })
}

test "--shots can't be used with any --shot, even the default" with scenarios {
  command = each(advice_commands)
  shot = each(0, 50, 100)
  with_tool(() => {
    write_file("shots.csv", draw_or_hit)
    expect run_command("{command} small.csv --shots shots.csv --shot {shot}")
      == refused(2, "--shot can't be used with --shots (see --help)")
  })
}

test "--one-call can't be used with --shots" with scenarios {
  command = each(advice_commands)
  shot = each("", " --shot 50")
  with_tool(() => {
    write_file("shots.csv", draw_or_hit)
    expect run_command("{command} small.csv --one-call --shots shots.csv{shot}")
      == refused(2, "--one-call can't be used with --shots (see --help)")
  })
}

test "tally and table don't take --shots" with scenarios {
  command = each("tally", "table")
  with_tool(() => {
    write_file("shots.csv", draw_or_hit)
    expect run_command("{command} small.csv --shots shots.csv")
      == refused(2, "unknown option --shots (see --help)")
  })
}

test "tally and table don't take --one-call" with scenarios {
  command = each("tally", "table")
  with_tool(() => {
    expect run_command("{command} small.csv --one-call")
      == refused(2, "unknown option --one-call (see --help)")
  })
}
