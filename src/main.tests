// These tests run the real main on a simulated machine.
import server/scenarios { CommandResult, run_command, start_command }

// With the last stone: two twos, two ones, a blank and a steal of one.
const small_sheet = """
  game,team,hammer,1,2,3,4
  Semi,Aitken,*,0,2,1,0
  Semi,Brodie,,0,0,0,1
  Final,Aitken,,0,1,X,X
  Final,Cowan,*,2,0,X,X
  """

const one_steal = "game,team,hammer,1\nFinal,Aitken,*,0\nFinal,Brodie,,3\n"
const both_score = "game,team,hammer,1\nFinal,Aitken,*,1\nFinal,Brodie,,3\n"

fn with_tool(scene: fn()) {
  scenarios.run(
    main,
    autostart: false,
    files: [("small.csv", small_sheet), ("steal.csv", one_steal), ("wrong.csv", both_score)],
    scene,
  )
}

fn printed(text: Str) -> CommandResult { CommandResult { stdout: "{text}\n" } }

fn refused(exit_code: u8, message: Str) -> CommandResult {
  CommandResult { exit_code, stderr: "take-one: {message}\n" }
}

test "tally counts the ends of every file" with scenarios {
  with_tool(() => {
    expect run_command("tally small.csv steal.csv") == printed("""
      7 ends in 3 games

      With the last stone  Ends
      scored 2                2
      scored 1                2
      blanked                 1
      gave up 1               1
      gave up 3               1
      """)
  })
}

test "one bad file stops the command, and is named" with scenarios {
  with_tool(() => {
    expect run_command("tally small.csv wrong.csv")
      == refused(1, "wrong.csv: line 2: both teams scored in end 1")
    expect run_command("tally small.csv ./small.csv")
      == refused(1, "./small.csv: this file was already named")
    expect run_command("tally small.csv lost.csv") == refused(2, "lost.csv: no such file or folder")
    expect run_command("tally").exit_code == 2
  })
}

test "a reader that goes away ends the tool with 141" with scenarios {
  with_tool(() => {
    process = start_command("tally small.csv")
    process.close_output()
    expect process.wait_for_exit(1m) == 141
  })
}
