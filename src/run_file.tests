import ./rack { problem_in_run }

test "a mistake in a run file says what and where" {
  columns = "sensor,raw,pressure"
  expect problem_in_run(each("\n", "not a run\n", "{columns}\n")) == "it has no readings"
  expect problem_in_run(each("", "not a run", columns))
    == "it may be cut off in the middle of a line; if it's complete, add a line break"
  expect problem_in_run("sensor,raw\nA,1\n")
    == "pressure: there's no column with this name, on line 2"
  expect problem_in_run("{columns},Raw\nA,1,1,2\n").contains("line 1")
  expect problem_in_run("{columns}\nA,1.5,1\n") == "raw: must be a whole number, on line 2"
  expect problem_in_run("{columns}\nA,1, \n")
    == "pressure: is empty, but must be a number with at most 6 decimal places, on line 2"
  expect problem_in_run("{columns}\nA,1000000000001,1\n")
    == "raw: must be -1000000000000 to 1000000000000, on line 2"
}

test "counts can't have an exponent" {
  expect problem_in_run("sensor,raw,pressure\nA,{each("4e3", "4.0E+03", "40e-1")},1\n")
    == "raw: must be a whole number, on line 2"
}
