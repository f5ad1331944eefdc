fn message_of(problem: RowProblem) -> Text { problem.message() }

test message_of {
  :not_csv(:unclosed_quote) => "a quote isn't closed"
  :wrong_length             => "this row doesn't have one cell for each column of the header"
}
