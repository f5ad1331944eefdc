// What the tests in command_tests/ share. They run the real main on a simulated machine.
import server/scenarios { CommandResult }

// With the last stone: two twos, two ones, a blank and a steal of one.
pub const small_sheet = """
  game,team,hammer,1,2,3,4
  Semi,Aitken,*,0,2,1,0
  Semi,Brodie,,0,0,0,1
  Final,Aitken,,0,1,X,X
  Final,Cowan,*,2,0,X,X
  """

pub const one_final = "game,team,hammer,1,2,3\nFinal,Aitken,*,2,1,0\nFinal,Brodie,,0,0,1\n"
const one_steal = "game,team,hammer,1\nFinal,Aitken,*,0\nFinal,Brodie,,3\n"
const only_blanks = "game,team,hammer,1\nFinal,Aitken,*,0\nFinal,Brodie,,0\n"
const both_score = "game,team,hammer,1\nFinal,Aitken,*,1\nFinal,Brodie,,3\n"

pub const two_games = """
  game,team,hammer,1,2,3,4,5,6,7,8
  G1,A,*,2,0,0,1,1,0,0,1
  G1,B,,0,1,0,0,0,2,1,0
  G2,A,,0,2,0,0,1,2,0,1
  G2,B,*,1,0,0,1,0,0,3,0
  """

// 48 ends, of which 40 aren't blank.
pub const six_games = """
  game,team,hammer,1,2,3,4,5,6,7,8
  G1,A,,1,0,0,2,0,0,3,0
  G1,B,*,0,1,2,0,2,0,0,1
  G2,A,*,1,0,0,2,1,0,2,1
  G2,B,,0,0,0,0,0,1,0,0
  G3,A,*,0,2,0,1,0,1,0,0
  G3,B,,0,0,1,0,1,0,1,0
  G4,A,,0,2,0,0,1,0,0,0
  G4,B,*,2,0,1,1,0,1,2,1
  G5,A,*,3,0,0,3,1,0,2,0
  G5,B,,0,1,1,0,0,2,0,1
  G6,A,,0,0,0,2,0,2,0,0
  G6,B,*,0,1,0,0,1,0,0,2
  """

// With the last stone: four threes and four steals of one. Calls often tie on these records.
pub const threes_and_steals = """
  game,team,hammer,1,2,3,4,5,6,7,8
  G1,A,*,3,0,3,0,0,0,0,0
  G1,B,,0,3,0,3,1,1,1,1
  """

pub const example_bonspiel: [u8] = embed "../examples/bonspiel.csv"
pub const example_shots: [u8] = embed "../examples/shots.csv"
pub const draw_or_hit = "key,shot,1,0,-1\nD,draw,80,,20\nH,hit,70,30,\n"

// Each command, with the options that it can't do without.
pub const advice_commands: List<Text> = ["card", "advise --end 1 --lead 0"]
pub const all_commands: List<Text> = ["tally", "table"] + advice_commands

pub fn with_tool(scene: fn()) {
  scenarios.run(
    main,
    autostart: false,
    files: [
      ("small.csv", small_sheet),
      ("steal.csv", one_steal),
      ("blanks.csv", only_blanks),
      ("wrong.csv", both_score),
    ],
    scene,
  )
}

pub fn printed(text: Str) -> CommandResult { CommandResult { stdout: "{text}\n" } }

pub fn refused(exit_code: u8, message: Str) -> CommandResult {
  CommandResult { exit_code, stderr: "take-one: {message}\n" }
}

pub fn front_of(output: Str) -> Text { output.split_text("\n\n").list()[1] }

pub fn back_of(output: Str) -> Text { output.split_text("\n\n").list()[4] }
