// Exact fractions. A temperature such as 90 - 100/3 has no exact decimal or float, and rounding it
// could move a gap to the wrong side of the minimum.
import big { Integer }
import ./plant { Number }

pub const units_in_one = 1_000_000  // A Number counts in millionths.

pub type Fraction { pub readonly top: Integer, pub readonly bottom: Integer }
  claim @bottom.value() > 0

pub fn Fraction.new(take top: Integer, take bottom: Integer) -> Fraction {
  proved require bottom.value() > 0

  Fraction { top, bottom }
}

pub fn Fraction.of(number: Number) -> Fraction {
  Fraction(Integer.from_int(number.units), Integer.from_int(units_in_one))
}

pub fn Fraction.whole(number: Integer) -> Fraction { Fraction(number, Integer.from_int(1)) }

pub fn Fraction.minus(self, other: Fraction) -> Fraction {
  Fraction(@top.mul(other.bottom).sub(other.top.mul(@bottom)), @bottom.mul(other.bottom))
}

pub fn Fraction.is_below(self, other: Fraction) -> Bool {
  claim result == (@top.value() * other.bottom.value() < other.top.value() * @bottom.value())

  @top.mul(other.bottom).compare(other.top.mul(@bottom)) < 0
}

// Says that fraction < limit, with both sides multiplied by the denominators.
pub spec fn is_under(fraction: Fraction, limit: Number) -> Bool {
  fraction.top.value() * 1_000_000 < limit.units * fraction.bottom.value()
}

// If a <= b, then a is under any limit that b is under.
pub proof fn lower_is_under(a: Fraction, b: Fraction) {
  claim if a.top.value() * b.bottom.value() <= b.top.value() * a.bottom.value() {
    every limit: Number { is_under(a, limit) or not is_under(b, limit) }
  }
}

// Says that `decimal` has this many places, and is within half of the last one from `exact`.
spec fn is_nearest(decimal: Fraction, places: Int, exact: Fraction) -> Bool {
  error = decimal.top.value() * exact.bottom.value() - exact.top.value() * decimal.bottom.value()
  decimal.bottom.value() == big.power(10, places)
    and -exact.bottom.value() <= 2 * error <= exact.bottom.value()
}

// The nearest decimal with this many places. A tie goes away from 0.
fn Fraction.rounded(self, places: Size) -> Fraction {
  claim is_nearest(result, places, self)

  scale = Integer.from_int(10).pow(places)
  top = @top.mul(scale).div_rounded(@bottom, :half_up) else panic("the bottom is above 0")
  Fraction(top, scale)
}

// Rounds to two places, or to more if that's needed to stay on the same side of each limit. So a
// gap of 9.999 isn't shown as 10 when the minimum is 10. Returns the decimal and its places.
fn Fraction.rounded_beside(self, limits: [Number]) -> (Fraction, Size) {
  claim result.1 >= 2 and is_nearest(result.0, result.1, self)
  claim every limit in limits { is_under(result.0, limit) == is_under(self, limit) }
  claim if limits.is_empty() { result.1 == 2 }

  var places: Size = 2
  loop {
    decimal = @rounded(places)
    if limits.all(limit => decimal.is_below(Fraction.of(limit)) == @is_below(Fraction.of(limit))) {
      return (decimal, places)
    }

    places += 1
  }
}

// Says that a number isn't 0, but is less than half of this place from it.
spec fn is_lost(exact: Fraction, places: Int) -> Bool {
  0 < 2 * exact.top.value().abs() * big.power(10, places) < exact.bottom.value()
}

// Rounds to two places, or to just enough more that only 0 comes out as 0.
fn Fraction.rounded_visibly(self) -> (Fraction, Size) {
  claim result.1 >= 2 and is_nearest(result.0, result.1, self)
  claim (result.0.top.value() == 0) == (@top.value() == 0)
  claim every fewer in 2..result.1 { is_lost(self, fewer) }

  var places: Size = 2
  loop {
    invariant every fewer in 2..places { is_lost(self, fewer) }

    decimal = @rounded(places)
    if decimal.top.is_zero() == @top.is_zero() { return (decimal, places) }

    places += 1
  }
}

fn decimal_text(rounded: (Fraction, Size)) -> Text {
  (Fraction { top, .. }, places) = rounded
  digits = top.abs().decimal().pad_start(places + 1, '0')
  point = digits.size - places
  sign = if top.negative { "-" } else { "" }
  "{sign}{digits[..point]}.{digits[point..]}".without_trailing_zeros()
}

pub fn Fraction.text(self, limits: [Number] = []) -> Text { decimal_text(@rounded_beside(limits)) }

// Like `text`, except that only 0 is shown as 0.
pub fn Fraction.visible_text(self) -> Text { decimal_text(@rounded_visibly()) }
