// A number to the nearest hundredth, which is as fine as calipers read.
pub fn brief(value: F64) -> Text {
  (value.round_to(2) + 0.0).to_fixed(2).without_trailing_zeros()
}

expect [17.3, 20.0, 56.864, -0.001].map(brief) == ["17.3", "20", "56.86", "0"]
