// How much of a bar's width a part takes, as a percentage with two decimal places.
pub fn share(part: Int, whole: Int) -> F64 {
  if whole == 0 { 0.0 } else { (F64(part) / F64(whole) * 10_000.0).round() / 100.0 }
}

expect share(1, 3) == 33.33
expect share(0, 0) == 0.0
