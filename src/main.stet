// The command line. This is the only module that reads files or prints.
import cli
import io
import system
import ./calls { Repertoire, Situation, Ties }
import ./card
import ./evidence { Evidence }
import ./game { Game }
import ./grid { Gap, max_gap }
import ./repeats { Repeat, all_differ, first_repeat }
import ./report
import ./scoresheet { Record }
import ./shot_file
import ./shots { Percent }
import ./tally { Tally }
import ./win_table { WinTable }

const program = "take-one"
const max_ends = 30
const default_shot = 50

// Builds exact curling win tables from a club's scoresheets, and advises on the last stone.
type Command =
  | card(scoresheets: Files, CardOptions)      // print the pocket card
  | tally(scoresheets: Files)                  // count the results of the recorded ends
  | table(scoresheets: Files, TableOptions)    // print the win chances for every score
  | advise(scoresheets: Files, AdviseOptions)  // compare the calls for one last stone

data CardOptions {
  ends: Ends = 8,        // the length of a game
  gap: Gap = 4,          // the widest gap in the score to show
  shot: Percent?,        // how often you make the shot for two, in percent (50 by default)
  shots: cli.File?,      // a CSV file of shots, which replace the three calls
  min_ends: Size = 100,  // mark advice that rests on fewer recorded ends than this
  one_call: Bool,        // of calls that are as good, give only the simplest
}
  where not one_call or shots is none, "--one-call can't be used with --shots",
    shot is none or shots is none, "--shot can't be used with --shots"

data TableOptions {
  ends: Ends = 8,  // the length of a game
  gap: Gap = 8,    // the widest gap in the score to show
  exact: Bool,     // print every score instead, as CSV with exact fractions
}

data AdviseOptions {
  end: EndNumber,        // the end that's being played
  lead: i32,             // your score less theirs, before this end
  ends: Ends = 8,        // the length of a game
  shot: Percent?,        // how often you make the shot for two, in percent (50 by default)
  shots: cli.File?,      // a CSV file of shots, which replace the three calls
  min_ends: Size = 100,  // mark advice that rests on fewer recorded ends than this
  one_call: Bool,        // of calls that are as good, give only the simplest
}
  where not one_call or shots is none, "--one-call can't be used with --shots",
    end <= ends or lead == 0, "an extra end is only played when the score is level",
    shot is none or shots is none, "--shot can't be used with --shots"

type Ends = Int where 1 <= it <= max_ends
type EndNumber = i32 where it >= 1  // Extra ends can go on past max_ends.
type Files = List<cli.File> where it.size > 0

Command is cli.Cli
CardOptions is cli.Cli { shots as "--shots FILE" }
TableOptions is cli.Cli
AdviseOptions is cli.Cli { shots as "--shots FILE" }

// Why the command has no answer, in words for the user.
type Refusal = unreadable(Text) | bad_records(Text)

// Which file a name leads to, whatever links are on the way.
data FileId { device: Int, inode: Int }

fn id_of(stat: io.Stat) -> FileId { FileId { device: stat.device, inode: stat.inode } }

spec fn files_found() -> [FileId] {
  io.stat.calls.filter_map(call => if call.result is some(some(stat)) { id_of(stat) } else { none })
}

// A game that was counted twice would make its ends look like twice the evidence.
fn load_games(files: Files) -> List<Game> {
  // Each file is read once, in order, and the system says that no two are the same file.
  claim before read_new_file(file, _) {
    at = read_new_file.calls.size
    at < files.size and identical(file, files[at])
  }

  claim if succeeds { all_differ(files_found()) }
  claim if succeeds {
    read_new_file.calls.size == files.size and read_new_file never failed
  }

  // Each file costs one look and one read, however many others there are.
  claim io.stat.calls.size <= files.size and io.read_text.calls.size <= files.size
  claim never uses files except [io.stat, io.read_text]

  // The games are all of those in the files, and no others. No two of them are the same game.
  claim before scoresheet.read_records(text) { last read_new_file returned read and read == text }
  claim if succeeds {
    records = scoresheet.read_records.calls.flat_map(call => call.result else [])
    scoresheet.read_records never failed
      and scoresheet.read_records.calls.size == files.size
      and result == records.map(record => record.game)
      and all_differ(records.map(record => record.key))
  }

  var records = List<Record>(), file_of = List<Size>(), seen = Set<FileId>()
  for at, file in files {
    invariant identical(
      records,
      scoresheet.read_records.calls.flat_map(call => call.result else []),
    )

    invariant all_differ(files_found())
    invariant every id in files_found() { seen.has(id) }

    text = read_new_file(file, edit seen)
    records.append(scoresheet.read_records(text) catch e {
      fail Refusal.bad_records("{file.text()}: line {e.line}: {e.message}")
    })

    file_of.grow_to(records.size, at)
  }

  if first_repeat(records.map(record => record.key)) is some(Repeat { first, again }) {
    here = "{files[file_of[again]].text()}: line {records[again].line}"
    there = "{files[file_of[first]].text()}, at line {records[first].line}"
    fail Refusal.bad_records("{here}: this game is also in {there}")
  }

  records.map(record => record.game)
}

// `seen` has the files that were read before. One that's missing is left for the read to report.
fn read_new_file(file: cli.File, edit seen: Set<FileId>) -> Text {
  claim if succeeds {
    any io.stat(path) returned _ { identical(path, file.path()) }
  }

  claim if succeeds {
    any io.read_text(path, _) returned text { identical(path, file.path()) and text == result }
  }

  {
    if io.stat(file.path()) is some(stat) and not seen.add(id_of(stat)) {
      fail Refusal.bad_records("{file.text()}: this file was already named")
    }

    io.read_text(file.path())
  } catch io.Error(e) {
    fail Refusal.unreadable("{e.unquoted()}")
  }
}

spec fn is_from(tally: Tally, files: Files) -> Bool {
  any load_games(named) returned games { identical(named, files) and tally == Tally.of(games) }
}

fn load_table(files: Files, ends: Size) -> WinTable {
  claim if succeeds { result.ends() == ends and is_from(result.tally, files) }
  claim if fails {
    load_games failed _ or any load_games(_) returned games { Tally.of(games).decisive_ends() == 0 }
  }

  WinTable.new(Tally.of(load_games(files)), ends) catch win_table.NoDecisiveEnd(_) {
    fail Refusal.bad_records("nobody scores in these scoresheets, so a tie could never be settled")
  }
}

spec fn is_asked_for(
  repertoire: Repertoire,
  shot: Percent?,
  shots: cli.File?,
  one_call: Bool,
) -> Bool {
  any load_repertoire(percent, file, flag) returned loaded {
    (percent, flag) == (shot, one_call) and identical(file, shots) and loaded == repertoire
  }
}

fn load_repertoire(shot: Percent?, shots: cli.File?, one_call: Bool) -> Repertoire {
  claim if shots is none {
    succeeds
      and result == :three_calls(shot else 50, if one_call { :give_simplest } else { :give_all })
  }

  claim if succeeds and shots is some(named) {
    any io.read_text(path, _) returned contents {
      identical(path, named.path()) and any shot_file.read_shots(from) returned found {
        from == contents and result == :from_file(found)
      }
    }
  }

  ties: Ties = if one_call { :give_simplest } else { :give_all }
  file = shots else return :three_calls(shot else default_shot, ties)
  text = io.read_text(file.path()) catch e { fail Refusal.unreadable("{e.unquoted()}") }
  :from_file(shot_file.read_shots(text) catch e {
    fail Refusal.bad_records("{file.text()}: line {e.line}: {e.message}")
  })
}

fn advise(files: Files, options: AdviseOptions) -> Text {
  claim if succeeds {
    any report.advice_report(evidence, situation, repertoire, end_name) returned text {
      text == result
        and is_from(evidence.chances.tally, files)
        and evidence.min_ends == options.min_ends
        and situation.lead == options.lead
        and is_asked_for(repertoire, options.shot, options.shots, options.one_call)
        and situation.ends_left == 1 + max(options.ends - options.end, 0)
        and end_name
          == if options.end <= options.ends {
            "End {options.end} of {options.ends}"
          } else {
            "An extra end"
          }
    }
  }

  (ends_left, end_name) = if options.end > options.ends {
    (1, "An extra end")
  } else {
    (options.ends - options.end + 1, "End {options.end} of {options.ends}")
  }

  situation = Situation { ends_left, lead: options.lead }
  evidence = Evidence.new(load_table(files, ends_left - 1), options.min_ends)
  repertoire = load_repertoire(options.shot, options.shots, options.one_call)
  report.advice_report(evidence, situation, repertoire, end_name)
}

fn answer(command: Command) -> Text {
  // Each command answers from all of its files, with its options as they were given.
  claim if succeeds and command is :card(files, options) {
    any card.pocket_card(evidence, repertoire, gap) returned text {
      text == result
        and is_from(evidence.chances.tally, files)
        and (evidence.chances.ends(), evidence.min_ends) == (options.ends, options.min_ends)
        and gap == options.gap
        and is_asked_for(repertoire, options.shot, options.shots, options.one_call)
    }
  }

  claim if succeeds and command is :tally(files) {
    any report.tally_report(tally, _) returned text { text == result and is_from(tally, files) }
  }

  claim if succeeds and command is :table(files, options) and options.exact {
    any report.exact_table(chances) returned text {
      text == result and is_from(chances.tally, files) and chances.ends() == options.ends
    }
  }

  claim if succeeds and command is :table(files, options) and not options.exact {
    any report.percent_tables(chances, gap) returned text {
      text == result
        and is_from(chances.tally, files)
        and (chances.ends(), gap) == (options.ends, options.gap)
    }
  }

  claim if succeeds and command is :advise(files, options) {
    any advise(named, asked) returned text {
      text == result and identical(named, files) and asked == options
    }
  }

  // Whatever the options are, no command builds a table or a grid that could run away.
  claim before WinTable.new(_, ends) { ends <= 30 }
  claim before grid.score_grid(ends, widest_gap, _) { ends <= 30 and widest_gap <= 240 }

  match command {
    :card(files, options) => {
      evidence = Evidence.new(load_table(files, options.ends), options.min_ends)
      repertoire = load_repertoire(options.shot, options.shots, options.one_call)
      card.pocket_card(evidence, repertoire, options.gap)
    }
    :tally(files) => {
      games = load_games(files)
      report.tally_report(Tally.of(games), games.size)
    }
    :table(files, options) => {
      chances = load_table(files, options.ends)
      if options.exact { return report.exact_table(chances) }
      report.percent_tables(chances, options.gap)
    }
    :advise(files, options) => advise(files, options)
  }
}

// cli leaves out an option's range if its number is too long for an Int, as from a stuck key.
fn with_limit(e: cli.Error) -> cli.Error {
  if e.reason is not :invalid { return e }
  match "{e.name}" {
    "--ends" => cli.invalid(program, "--ends must be 1 to {max_ends}")
    "--gap" => cli.invalid(program, "--gap must be 0 to {max_gap}")
    else => e
  }
}

fn complain(exit_code: u8, message: Str) -> u8 {
  io.report(exit_code, system.unquoted_line("{program}: {message}"))
}

fn main() -> u8 {
  // It answers the command line that it was given, and only exits with 0 if it printed that answer.
  claim before answer(command) {
    any cli.read<Command>(_, _, _, _, _) returned given { identical(given, command) }
  }

  claim if answer called and result == 0 {
    any answer(_) returned text { io.printed() == text.bytes }
  }

  claim if answer failed _ { result != 0 and io.with_stdout never called }

  command = cli.read<Command>(program) catch e { return cli.report(with_limit(e)) }
  output = answer(command) catch refusal {
    return match refusal {
      :bad_records(message) => complain(1, message)
      :unreadable(message) => complain(2, message)
    }
  }

  io.with_stdout(add => add(output)) catch e {
    return complain(3, "the output is incomplete: {e.text()}")
  }

  0
}
