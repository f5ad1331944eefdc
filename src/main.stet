// Answers a command. This is the only module that prints an answer or a refusal.
import cli
import io
import system
import ./calls { Situation }
import ./card
import ./command_line { AdviseOptions, Command, Files, program, read_command }
import ./evidence { Evidence }
import ./grid
import ./loading { load_games, load_repertoire, load_table, was_loaded_from, was_tallied_from }
import ./report
import ./tally { Tally }
import ./win_table { WinTable }

fn advise(files: Files, options: AdviseOptions) -> Text {
  claim if succeeds {
    any report.advice_report(evidence, situation, repertoire, end_name) returned text {
      text == result
        and was_tallied_from(evidence.chances.tally, files)
        and evidence.min_ends == options.min_ends
        and situation.lead == options.lead
        and was_loaded_from(repertoire, options.repertoire_source())
        and situation.ends_left == 1 + max(options.ends - options.end, 0)
        and end_name
          == if options.end <= options.ends {
            "End {options.end} of {options.ends}"
          } else {
            "An extra end"
          }
    }
  }

  (ends_left, end_name) = if options.end > options.ends {
    (1, "An extra end")
  } else {
    (options.ends - options.end + 1, "End {options.end} of {options.ends}")
  }

  situation = Situation { ends_left, lead: options.lead }
  evidence = Evidence.new(load_table(files, ends_left - 1), options.min_ends)
  repertoire = load_repertoire(options.repertoire_source())
  report.advice_report(evidence, situation, repertoire, end_name)
}

fn answer(command: Command) -> Text {
  // Each command answers from all of its files, with its options as they were given.
  claim if succeeds and command is :card(files, options) {
    any card.pocket_card(evidence, repertoire, gap) returned text {
      text == result
        and was_tallied_from(evidence.chances.tally, files)
        and (evidence.chances.ends(), evidence.min_ends) == (options.ends, options.min_ends)
        and gap == options.gap
        and was_loaded_from(repertoire, options.repertoire_source())
    }
  }

  claim if succeeds and command is :tally(files) {
    any report.tally_report(tally, _) returned text {
      text == result and was_tallied_from(tally, files)
    }
  }

  claim if succeeds and command is :table(files, options) and options.exact {
    any report.exact_table(chances) returned text {
      text == result and was_tallied_from(chances.tally, files) and chances.ends() == options.ends
    }
  }

  claim if succeeds and command is :table(files, options) and not options.exact {
    any report.percent_tables(chances, gap) returned text {
      text == result
        and was_tallied_from(chances.tally, files)
        and (chances.ends(), gap) == (options.ends, options.gap)
    }
  }

  claim if succeeds and command is :advise(files, options) {
    any advise(named, asked) returned text {
      text == result and identical(named, files) and asked == options
    }
  }

  // Whatever the options are, no command builds a table or a grid that could run away.
  claim before WinTable.new(_, ends) { ends <= 30 }
  claim before grid.score_grid(ends, widest_gap, _) { ends <= 30 and widest_gap <= 240 }

  match command {
    :card(files, options) => {
      evidence = Evidence.new(load_table(files, options.ends), options.min_ends)
      repertoire = load_repertoire(options.repertoire_source())
      card.pocket_card(evidence, repertoire, options.gap)
    }
    :tally(files) => {
      games = load_games(files)
      report.tally_report(Tally.of(games), games.size)
    }
    :table(files, options) => {
      chances = load_table(files, options.ends)
      if options.exact { return report.exact_table(chances) }
      report.percent_tables(chances, options.gap)
    }
    :advise(files, options) => advise(files, options)
  }
}

fn complain(exit_code: u8, message: Str) -> u8 {
  io.report(exit_code, system.unquoted_line("{program}: {message}"))
}

fn main() -> u8 {
  // It answers the command line that it was given, and only exits with 0 if it printed that answer.
  claim before answer(command) {
    any cli.read<Command>(_, _, _, _, _) returned given { identical(given, command) }
  }

  claim if answer called and result == 0 {
    any answer(_) returned text { io.printed() == text.bytes }
  }

  claim if answer failed _ { result != 0 and io.with_stdout never called }

  command = read_command() catch e { return cli.report(e) }
  output = answer(command) catch refusal {
    return match refusal {
      :bad_records(message) => complain(1, message)
      :unreadable(message) => complain(2, message)
    }
  }

  io.with_stdout(add => add(output)) catch e {
    return complain(3, "the output is incomplete: {e.text()}")
  }

  0
}
