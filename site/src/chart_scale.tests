test "an axis ends at round numbers, beyond the values" {
  expect fitting([108, 141, 120]).gridlines() == [100, 110, 120, 130, 140, 150]
  expect fitting([-7, 3]).gridlines() == [-8, -6, -4, -2, 0, 2, 4]
  expect fitting([120]).gridlines() == [119, 120, 121]
}

test "every value is on its axis, which has few gridlines" (values: List<i32>) {
  scale = fitting(values.map(value => Int(value)))
  expect values.all(value => scale.has(value)) and scale.gridlines().size <= 9
}

test "higher values are drawn further up" {
  scale = Scale { low: 100, high: 150, step: 10 }
  expect [150.0, 140.0, 100.0, 900.0].map(value => scale.percent_down(value))
    == [0.0, 20.0, 100.0, 0.0]
}
