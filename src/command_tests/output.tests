// What happens when the answer can't be written.
import server/scenarios { start_command }
import ../main { with_tool }

test "a reader that goes away ends the tool with 141" with scenarios {
  with_tool(() => {
    process = start_command("tally small.csv")
    process.close_output()
    expect process.wait_for_exit(1m) == 141
  })
}
