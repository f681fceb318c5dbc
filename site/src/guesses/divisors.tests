// Numbers with long runs of equal bits are where a leap is likeliest to go wrong.
test "it agrees with the library on long numbers" (a: List<u64>, b: List<u64>, common: List<u64>) {
  factor = Nat.from_limbs(common).add(Nat.from_u64(1))
  (x, y) = (Nat.from_limbs(a).mul(factor), Nat.from_limbs(b).mul(factor))
  expect greatest_common(x, y) == x.gcd(y)
}

test "a leap takes many of Euclid's steps, even where each of them is the smallest there is" {
  var fibonacci: List<Nat> = [Nat.zero(), Nat.from_u64(1)]
  for n in 2..=1000 { fibonacci.push(fibonacci[n - 1].add(fibonacci[n - 2])) }
  (x, y) = leap(fibonacci[1000], fibonacci[999]) else panic("the first bits decide some steps")
  landing = fibonacci.find(x) else panic("it's on Euclid's way")
  expect landing <= 970 and y == fibonacci[landing - 1]
  expect greatest_common(fibonacci[600], fibonacci[1000]) == fibonacci[200]
}
