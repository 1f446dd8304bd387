// Fractions of a plot, as a deed gives them and as they're shown.
import big { Nat }

// How much of the whole plot a deed conveys. It's written back as it was entered, such as "2/12".
pub type Share { pub readonly top: Int, pub readonly bottom: Int, entered: Text }
  where 1 <= top <= bottom <= 10_000

pub Share is Shown {
  fn text(self) -> Text { @entered }
}

pub Share is FromText {
  misfit = "must be a fraction such as 1/3, with 1 <= top <= bottom <= 10000"

  fn read(text: Str) -> Share? {
    (before, after) = text.cut('/')
    (top, bottom) = (try before.to_u64(), try (try after).to_u64())
    if not (1 <= top <= bottom <= 10_000) { return none }
    Share { top: Int(top), bottom: Int(bottom), entered: text }
  }
}

// Whether two deeds give the same share, however it's written, or neither gives one.
pub fn are_same(a: Share?, b: Share?) -> Bool {
  if a is some(x) and b is some(y) { return x.top * y.bottom == y.top * x.bottom }
  a is none and b is none
}

// Whether `text` is a fraction that equals `top / bottom`.
pub spec fn is_written(text: Str, top: Int, bottom: Int) -> Bool {
  any a: Nat {
    any b: Nat {
      text == decimal(a.value()) + "/" + decimal(b.value())
        and b.value() > 0
        and a.value() * bottom == b.value() * top
    }
  }
}

pub fn in_lowest_terms(top: Nat, bottom: Nat) -> Text {
  claim if bottom.value() > 0 { is_written(result, top.value(), bottom.value()) }

  common = top.gcd(bottom)
  "{divide_exactly(top, common).decimal()}/{divide_exactly(bottom, common).decimal()}"
}

fn divide_exactly(number: Nat, divisor: Nat) -> Nat {
  claim divisor.value() > 0 and result.value() * divisor.value() == number.value()

  division = number.div_rem(divisor) else panic("a plot has at least one unit")
  if not division.remainder.is_zero() { panic("a common divisor leaves no remainder") }
  division.quotient
}
