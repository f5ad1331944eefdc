// Loads the files that a command names. This is the only module that reads files.
import cli
import io
import ./calls { Repertoire }
import ./command_line { Files, RepertoireSource }
import ./csv_rows { Mistake }
import ./game { Game }
import ./repeats { Repeat, all_differ, first_repeat }
import ./scoresheet { Record }
import ./shot_file
import ./tally { Tally }
import ./win_table { WinTable }

// Why the command has no answer, in words for the user.
pub type Refusal = unreadable(Text) | bad_records(Text)

fn Refusal.of(file: cli.File, mistake: Mistake) -> Refusal {
  :bad_records("{file.text()}: line {mistake.line}: {mistake.message}")
}

// Which file a name leads to, whatever links are on the way.
data FileId { device: Int, inode: Int }

fn id_of(stat: io.Stat) -> FileId { FileId { device: stat.device, inode: stat.inode } }

spec fn files_found() -> [FileId] {
  io.stat.calls.filter_map(call => if call.result is some(some(stat)) { id_of(stat) } else { none })
}

// A game that was counted twice would make its ends look like twice the evidence.
pub fn load_games(files: Files) -> List<Game> {
  // Each file is read once, in order, and the system says that no two are the same file.
  claim before read_new_file(file, _) {
    at = read_new_file.calls.size
    at < files.size and identical(file, files[at])
  }

  claim if succeeds { all_differ(files_found()) }
  claim if succeeds {
    read_new_file.calls.size == files.size and read_new_file never failed
  }

  // Each file costs one look and one read, however many others there are.
  claim io.stat.calls.size <= files.size and io.read_text.calls.size <= files.size
  claim never uses files except [io.stat, io.read_text]

  // The games are all of those in the files, and no others. No two of them are the same game.
  claim before scoresheet.read_records(text) { last read_new_file returned read and read == text }
  claim if succeeds {
    records = scoresheet.read_records.calls.flat_map(call => call.result else [])
    scoresheet.read_records never failed
      and scoresheet.read_records.calls.size == files.size
      and result == records.map(record => record.game)
      and all_differ(records.map(record => record.key))
  }

  var records = List<Record>(), file_of = List<Size>(), seen = Set<FileId>()
  for at, file in files {
    invariant identical(
      records,
      scoresheet.read_records.calls.flat_map(call => call.result else []),
    )

    invariant all_differ(files_found())
    invariant every id in files_found() { seen.has(id) }

    text = read_new_file(file, edit seen)
    records.append(scoresheet.read_records(text) catch e { fail Refusal.of(file, e) })
    file_of.grow_to(records.size, at)
  }

  if first_repeat(records.map(record => record.key)) is some(Repeat { first, again }) {
    there = "{files[file_of[first]].text()}, at line {records[first].line}"
    mistake = Mistake { line: records[again].line, message: "this game is also in {there}" }
    fail Refusal.of(files[file_of[again]], mistake)
  }

  records.map(record => record.game)
}

// `seen` has the files that were read before. One that's missing is left for the read to report.
fn read_new_file(file: cli.File, edit seen: Set<FileId>) -> Text {
  claim if succeeds {
    any io.stat(path) returned _ { identical(path, file.path()) }
  }

  claim if succeeds {
    any io.read_text(path, _) returned text { identical(path, file.path()) and text == result }
  }

  {
    if io.stat(file.path()) is some(stat) and not seen.add(id_of(stat)) {
      fail Refusal.bad_records("{file.text()}: this file was already named")
    }

    io.read_text(file.path())
  } catch io.Error(e) {
    fail Refusal.unreadable("{e.unquoted()}")
  }
}

pub spec fn was_tallied_from(tally: Tally, files: Files) -> Bool {
  any load_games(named) returned games { identical(named, files) and tally == Tally.of(games) }
}

pub fn load_table(files: Files, ends: Size) -> WinTable {
  claim if succeeds {
    result.ends() == ends and was_tallied_from(result.tally, files)
  }

  claim if fails {
    load_games failed _ or any load_games(_) returned games { Tally.of(games).decisive_ends() == 0 }
  }

  WinTable.new(Tally.of(load_games(files)), ends) catch win_table.NoDecisiveEnd(_) {
    fail Refusal.bad_records("nobody scores in these scoresheets, so a tie could never be settled")
  }
}

pub spec fn was_loaded_from(repertoire: Repertoire, source: RepertoireSource) -> Bool {
  any load_repertoire(given) returned loaded { identical(given, source) and loaded == repertoire }
}

pub fn load_repertoire(source: RepertoireSource) -> Repertoire {
  claim if source is :built_in(shot, ties) { succeeds and result == :three_calls(shot, ties) }
  claim if succeeds and source is :shot_file(named) {
    any io.read_text(path, _) returned contents {
      identical(path, named.path()) and any shot_file.read_shots(from) returned found {
        from == contents and result == :from_file(found.map(shot => Frozen.of(shot)))
      }
    }
  }

  match source {
    :built_in(shot, ties) => :three_calls(shot, ties)
    :shot_file(file) => {
      text = io.read_text(file.path()) catch e { fail Refusal.unreadable("{e.unquoted()}") }
      shots = shot_file.read_shots(text) catch e { fail Refusal.of(file, e) }
      :from_file(shots.map(shot => Frozen.of(shot)))
    }
  }
}
