fn ending_at(levels: [Int]) -> List<Bar> { levels.map(to => Bar { step: :base, from: 0, to }) }

test "the axis closes in on small causes, at round amounts" {
  axis = axis_for(ending_at([1000_00, 1030_00, 940_00]))
  expect axis.is_cut()
  expect axis.ticks() == [900_00, 950_00, 1000_00]
  expect axis.position(0) == 0.0
}

test "the axis starts at zero when the change is large" {
  expect axis_for(ending_at([1000_00, 450_00])).low == 0
}

test "every bar ends on the axis, which has a handful of ticks" (levels: [i32; 8]) {
  axis = axis_for(ending_at(levels.map(it => Int(it))))
  expect levels.all(level => axis.low <= level < axis.high)
  expect axis.ticks().size is 3..=8
}
