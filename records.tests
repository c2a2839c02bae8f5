import ./tests/helpers { garden }

test "two fields can't share a name" {
  expect Records.new(["a", "b", "a"]) fails :repeated_field("a")
  expect "{RecordsError.repeated_field("a")}" == "two fields are named a"
}

test "a record of the wrong size is refused, and changes nothing" {
  before = garden(1)
  var records = copy before
  problem = WrongSize { record: 7, values: 1, fields: 3 }
  expect records.add(["fog"]) fails RecordsError.wrong_size(problem)
  expect records == before
  expect "{RecordsError.wrong_size(problem)}" == "record 7 has 1 value for 3 fields"
}

test "of several rows of the wrong size, the first is reported" {
  rows: List<List<Text>> = [["0", "0"], ["0", "1"], ["0", "1", "2"], ["0"]]
  problem = WrongSize { record: 3, values: 3, fields: 2 }
  expect Records.of(["a", "b"], rows) fails RecordsError.wrong_size(problem)
  expect "{RecordsError.wrong_size(problem)}" == "record 3 has 3 values for 2 fields"
}
