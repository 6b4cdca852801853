test "matches the library's gcd, on both sides of a word's limit" (a: u64, b: u64, seed: u64) {
  factor = Nat.from_u64(seed).pow(each(0, 1, 3))
  (left, right) = (Nat.from_u64(a).mul(factor), Nat.from_u64(b).mul(factor))
  expect greatest_common(left, right) == left.gcd(right)
}
