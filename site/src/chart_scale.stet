// The chart's vertical axis.

// It runs from `low` to `high`, with a gridline at each `step`.
pub data Scale { low: Int, high: Int, step: Int } where low < high and step > 0

// The axis that has room for all of `values`, with about five gridlines at round numbers.
pub fn fitting(values: [Int]) -> Scale {
  (least, most) = (values.min() else 0, values.max() else 0)
  step = round_step((most - least).ceil_div(5))
  Scale { low: (least - 1).floor_div(step) * step, high: (most + 1).ceil_div(step) * step, step }
}

// The first of 1, 2, 5, 10, 20, 50 and so on that's at least `least`.
fn round_step(least: Int) -> Int {
  var power = 1
  while 5 * power < least { power *= 10 }
  [1, 2, 5].map(digit => digit * power).first_where(step => step >= least) else (5 * power)
}

pub fn Scale.gridlines(self) -> List<Int> {
  List.filled_by((@high - @low) / @step + 1, i => @low + i * @step)
}

pub fn Scale.has(self, value: Int) -> Bool { @low <= value <= @high }

// How far down the chart a value is, as a percentage. One that's off the scale is at its edge.
pub fn Scale.percent_down(self, value: F64) -> F64 {
  (100.0 * (F64(@high) - value) / F64(@high - @low)).clamp(0.0, 100.0)
}
