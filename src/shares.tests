test "a share is two whole numbers, and keeps its spelling" {
  (text, top, bottom) =
    each(("1/3", 1, 3), ("2/12", 2, 12), ("01/1", 1, 1), ("10000/10000", 10_000, 10_000))
  expect Share.read(text) is some(share)
    and (share.top, share.bottom) == (top, bottom)
    and "{share}" == text
}

test "nothing else is a share" {
  expect Share.read(each("0/3", "4/3", "1/0", "0/0", "1/10001", "0.5", "1", "", "1/", "/3")) is none
  expect Share.read(each("1/2/3", "-1/-3", "+1/3", " 1/3", "1 / 3", "1.0/3", "١/٣")) is none
  expect Share.read("1/{"9".repeat(each(19, 20, 400))}") is none
}

test "a fraction is shown in lowest terms" (top: u8, bottom: u8, common: u64) {
  (a, b) = (Int(top) + 1, Int(bottom) + 1)
  scale = Nat.from_u64(common).add(Nat.from_u64(1)).pow(3)
  expect in_lowest_terms(Nat.from_u64(u64(a)).mul(scale), Nat.from_u64(u64(b)).mul(scale))
    == "{a / a.gcd(b)}/{b / a.gcd(b)}"
}
