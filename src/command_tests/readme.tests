// The examples in README.md run as shown.
import server/scenarios { run_command, write_file }
import ../main { example_bonspiel, printed, with_tool }

const readme: [u8] = embed "../../README.md"

test "each command in the README prints what's shown below it" with scenarios {
  examples = readme.utf8_lossy()
    .split_text("\n```\n")
    .filter_map(block => copy try block.strip_prefix("$ out/take-one "))
  expect examples.size > 0
  with_tool(() => {
    write_file("examples/bonspiel.csv", example_bonspiel)
    for example in examples {
      (command, shown) = example.cut('\n')
      expect shown is some(output) and run_command(command) == printed(output)
    }
  })
}
