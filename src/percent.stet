// Writes millionths as percentages.

// Rounds down, so that nothing looks surer than it is.
pub fn rounded(millionths: Int) -> Text { "{millionths / 10_000}.{millionths / 1_000 % 10}%" }

// Thresholds are often close to 100%, where every digit matters.
pub fn exact(millionths: Int) -> Text {
  "{millionths / 10_000}.{(millionths % 10_000).zero_pad(4)}%"
}

expect rounded(999_999) == "99.9%" and rounded(1_000_000) == "100.0%" and rounded(1_000) == "0.1%"
expect exact(999_999) == "99.9999%" and exact(500_001) == "50.0001%"
