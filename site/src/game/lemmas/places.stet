// What cutting a place short can do to a grain's distance from the middle.
part of places

proof fn far_is_off(x: F64, y: F64) {
  require not (x.abs() < 1.05 and y.abs() < 1.05)
  claim not (x * x + y * y <= 1.0)
}

proof fn nudge_is_enough(a: F64, b: F64, x: F64, y: F64) {
  require a.abs() <= 1.1, b.abs() <= 1.1, (x - a).abs() <= 0.000101, (y - b).abs() <= 0.000101
  require x.abs() <= 1.2, y.abs() <= 1.2
  claim if a * a + b * b <= 1.0 {
    (x * 0.9997) * (x * 0.9997) + (y * 0.9997) * (y * 0.9997) <= 1.0
  }

  claim if a * a + b * b > 1.0 {
    (x * 1.0003) * (x * 1.0003) + (y * 1.0003) * (y * 1.0003) > 1.0
  }
}
