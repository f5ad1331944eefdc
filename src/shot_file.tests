import ./samples { line_breaks, shot_of, spaces }

const header = "key,shot,1,0,-1\n"
const two_shots = "D,draw,80,,20\nH,hit,70,30,\n"

fn mistake_in(text: Str) -> Mistake? {
  _ = read_shots(text) catch e { return e }
  none
}

fn at_line(line: Int, problem: Problem) -> Mistake { Mistake { line, message: problem.message() } }

test "each percentage goes with its column's result, in any order" {
  text = each(
    "key,shot,8,0,-8\nZ,draw,80,,20\n0,hit,0,100,0",
    "key,shot,-8,3,+8,0\nZ,draw,20,,80,\n0,hit,,,,100",
  )
  expect read_shots(text)
    == [shot_of("Z", "draw", [(8, 80), (-8, 20)]), shot_of("0", "hit", [(0, 100)])]
}

test "a spreadsheet's habits are accepted" {
  text = "\u{feff}Key, SHOT , 1\r\n,,\r\n A ,\"draw, wide\", 100\r\n\r\n9, Òrd ,100\r\n"
  expect read_shots(text)
    == [shot_of("A", "draw, wide", [(1, 100)]), shot_of("9", "Òrd", [(1, 100)])]
}

test "a header has key, shot and results that eight stones can make" {
  first = each(
    "key",
    "key,shot",
    "shot,key,1",
    "key,name,1",
    "key,shot,9",
    "key,shot,-9",
    "key,shot,1,",
    "key,shot,1.0",
    "key,shot,1,total",
  )
  expect mistake_in("\n{first}\n{two_shots}") == at_line(2, :bad_header)
  expect mistake_in("") == at_line(1, :bad_header)
}

test "a result can't have two columns, however it's written" {
  expect mistake_in("key,shot,1,0,{each("1", "+1", "01")}\n{two_shots}")
    == at_line(1, :repeated_result(1))
  expect mistake_in("key,shot,1,0,-0\n{two_shots}") == at_line(1, :repeated_result(0))
}

test "a key is one capital letter or digit" {
  key = each("", "r", "RR", "10", "=", "?", "Ò", "@", "[", "/", ":")
  expect mistake_in("{header}{two_shots}{key},raise,100,,") == at_line(4, :bad_key)
}

test "a name is one line, and not empty" {
  name = each("", " ", "\"a\nb\"", "\"a\rb\"", "\"a\r\nb\"", "a\u{2028}b")
  expect mistake_in("{header}{two_shots}R,{name},100,,") == at_line(4, :bad_name)
}

test "a name is refused for a control character, and for no other up to U+00FF" {
  code = each(0..=0xff)
  name = "a{Char(u8(code))}b"
  text = "{header}{two_shots}R,\"{name.replace("\"", "\"\"")}\",100,,"
  if code < 32 or 127 <= code < 160 {
    problem: Problem = if line_breaks.has(Char(u8(code))) { :bad_name } else { :control_in_name }
    expect mistake_in(text) == at_line(4, problem)
  } else {
    expect read_shots(text)[2].name == name
  }
}

test "around a name, a tab is ignored and an escape isn't" {
  expect read_shots("{header}{two_shots}R,\traise\t,100,,")[2].name == "raise"
  expect mistake_in("{header}{two_shots}R,{each("\u{1b}raise", "raise\u{1b}")},100,,")
    == at_line(4, :control_in_name)
}

test "a cell is a whole percentage" {
  cell = each("101", "-1", "+1", "1.0", "50%", "X", "99999999999999999999")
  expect mistake_in("{header}{two_shots}R,raise,99,,{cell}") == at_line(4, :bad_percent(-1))
}

test "a row has a cell for each column, and totals exactly 100" {
  expect mistake_in(header + "R,raise,33,33,33") == at_line(2, :wrong_total(99))
  expect mistake_in(header + "R,raise,100,1,") == at_line(2, :wrong_total(101))
  expect mistake_in(header + "R,raise,,,") == at_line(2, :wrong_total(0))
  expect mistake_in(header + "R,raise,100,") == Mistake.at(2, RowProblem.wrong_length)
  expect mistake_in(header + "R,raise,100,,,") == Mistake.at(2, RowProblem.wrong_length)
  expect mistake_in(header + "R,\"raise,100,,")
    == Mistake.at(2, RowProblem.not_csv(:unclosed_quote))
}

test "no key repeats, and no name, whatever its case" {
  expect mistake_in("{header}{two_shots}\nH,raise,100,,") == at_line(5, :repeated_key(3))
  expect mistake_in("{header}O,òrd,100,,\n{two_shots}R,ÒRD,100,,") == at_line(5, :repeated_name(2))
}

test "no name repeats with other spaces, and each is kept as it was typed" {
  name = "in{"{each(spaces)}".repeat(each(1, 2))}{each("", " ")}turn"
  first = "{header}I,{name},100,,\n"
  expect mistake_in(first + "J,in turn,100,,") == at_line(3, :repeated_name(2))
  expect read_shots(first + "J,inturn,100,,\nK,in \u{200b}turn,100,,")[0].name == name
}

test "there are 2 to 9 shots" {
  count = each(0..=11)
  var text = copy header
  for at in 0..count { text.add("{"ABCDEFGHIJK"[at..at + 1]},shot {at},100,,\n") }
  if 2 <= count <= 9 {
    expect read_shots(text).size == count
  } else {
    expect mistake_in(text) == at_line(1 + min(count, 10), :wrong_count)
  }
}

test "a damaged file is read or refused, with no panic" (position: u8, new_byte: u8?) {
  var file = concat([header, two_shots])
  at = Int(position) % file.size
  if new_byte is some(byte) { file[at] = byte } else { file.truncate(at) }
  if mistake_in(file.utf8_lossy()) is some(Mistake { line, .. }) { expect 1 <= line <= 4 }
}

fn message_of(problem: Problem) -> Text { problem.message() }

test message_of {
  :bad_header          => "the header has to be key,shot and then results from -8 to 8"
  :repeated_result(-1) => "there's already a column for -1"
  :bad_key             => "a key has to be one of A to Z or 0 to 9"
  :bad_name            => "this shot needs a name, on one line"
  :bad_percent(2)      => "the cell under 2 has to be a whole percentage from 0 to 100"
  :repeated_key(3)     => "there's already a shot with this key, at line 3"
  :wrong_count         => "there have to be 2 to 9 shots"
}
