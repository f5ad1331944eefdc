// The commands and their options. The comments beside them are the text of --help.
import cli
import ./calls { Ties }
import ./grid { Gap, max_gap }
import ./shots { Percent }

pub const program = "take-one"
const max_ends = 30
const default_shot = 50

// Builds exact curling win tables from a club's scoresheets, and advises on the last stone.
pub type Command =
  | card(scoresheets: Files, CardOptions)      // print the pocket card
  | tally(scoresheets: Files)                  // count the results of the recorded ends
  | table(scoresheets: Files, TableOptions)    // print the win chances for every score
  | advise(scoresheets: Files, AdviseOptions)  // compare the calls for one last stone

pub data CardOptions {
  ends: Ends = 8,        // the length of a game
  gap: Gap = 4,          // the widest gap in the score to show
  shot: Percent?,        // how often you make the shot for two, in percent (50 by default)
  shots: cli.File?,      // a CSV file of shots, which replace the three calls
  min_ends: Size = 100,  // mark advice that rests on fewer recorded ends than this
  one_call: Bool,        // of calls that are as good, give only the simplest
}
  where not one_call or shots is none, "--one-call can't be used with --shots",
    shot is none or shots is none, "--shot can't be used with --shots"

pub data TableOptions {
  ends: Ends = 8,  // the length of a game
  gap: Gap = 8,    // the widest gap in the score to show
  exact: Bool,     // print every score instead, as CSV with exact fractions
}

pub data AdviseOptions {
  end: EndNumber,        // the end that's being played
  lead: i32,             // your score less theirs, before this end
  ends: Ends = 8,        // the length of a game
  shot: Percent?,        // how often you make the shot for two, in percent (50 by default)
  shots: cli.File?,      // a CSV file of shots, which replace the three calls
  min_ends: Size = 100,  // mark advice that rests on fewer recorded ends than this
  one_call: Bool,        // of calls that are as good, give only the simplest
}
  where not one_call or shots is none, "--one-call can't be used with --shots",
    end <= ends or lead == 0, "an extra end is only played when the score is level",
    shot is none or shots is none, "--shot can't be used with --shots"

pub type Ends = Int where 1 <= it <= max_ends
pub type EndNumber = i32 where it >= 1  // Extra ends can go on past max_ends.
pub type Files = List<cli.File> where it.size > 0

Command is cli.Cli
CardOptions is cli.Cli { shots as "--shots FILE" }
TableOptions is cli.Cli
AdviseOptions is cli.Cli { shots as "--shots FILE" }

pub fn read_command() -> Command {
  cli.read<Command>(program) catch e { fail with_limit(e) }
}

// cli leaves out an option's range if its number is too long for an Int, as from a stuck key.
fn with_limit(e: cli.Error) -> cli.Error {
  if e.reason is not :invalid { return e }
  match "{e.name}" {
    "--ends" => cli.invalid(program, "--ends must be 1 to {max_ends}")
    "--gap" => cli.invalid(program, "--gap must be 0 to {max_gap}")
    else => e
  }
}

// ## Which calls to weigh

// What --shot, --shots and --one-call ask for between them.
pub type RepertoireSource = built_in(shot: Percent, ties: Ties) | shot_file(cli.File)

spec fn RepertoireSource.follows(self, shot: Percent?, shots: cli.File?, one_call: Bool) -> Bool {
  match self {
    :built_in(percent, ties) =>
      shots is none and percent == (shot else 50) and (ties == :give_simplest) == one_call
    :shot_file(file) => shots is some(named) and identical(file, named)
  }
}

pub fn CardOptions.repertoire_source(self) -> RepertoireSource {
  claim result.follows(@shot, @shots, @one_call)

  RepertoireSource.of(@shot, @shots, @one_call)
}

pub fn AdviseOptions.repertoire_source(self) -> RepertoireSource {
  claim result.follows(@shot, @shots, @one_call)

  RepertoireSource.of(@shot, @shots, @one_call)
}

fn RepertoireSource.of(shot: Percent?, shots: cli.File?, one_call: Bool) -> RepertoireSource {
  if shots is some(file) { return :shot_file(file) }
  :built_in(shot else default_shot, if one_call { :give_simplest } else { :give_all })
}
