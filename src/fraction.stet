// A sum of fractions, with nothing rounded.
import big { Integer }

// The value is `ceiling - shortfall / denominator`.
pub type Fraction { pub readonly ceiling: Size, shortfall: Integer, denominator: Integer }
  claim 0 <= @shortfall.value() < @denominator.value()

spec fn Fraction.numerator(self) -> Int { @ceiling * @denominator.value() - @shortfall.value() }

// Whether the value is `top / bottom`.
pub spec fn Fraction.equals(self, top: Int, bottom: Int) -> Bool {
  @numerator() * bottom == top * @denominator.value()
}

// Returns zero.
pub fn Fraction.new() -> Fraction {
  Fraction { ceiling: 0, shortfall: Integer.from_int(0), denominator: Integer.from_int(1) }
}

pub fn Fraction.is_whole(self) -> Bool { @shortfall.is_zero() }

pub spec fn Fraction.is_sum(self, other: Fraction, top: Int, bottom: Int) -> Bool {
  @denominator.value() == other.denominator.value() * bottom
    and @numerator() == other.numerator() * bottom + top * other.denominator.value()
}

pub fn Fraction.plus(self, top: Size, bottom: Size) -> Fraction {
  require bottom >= 1, @ceiling + top <= 1 << 56
  claim result.is_sum(self, top, bottom) and result.ceiling <= @ceiling + top

  whole = top.ceil_div(bottom)
  shortfall = @shortfall.mul_int(bottom).add(@denominator.mul_int(whole * bottom - top))
  denominator = @denominator.mul_int(bottom)
  if shortfall.compare(denominator) < 0 {
    Fraction { ceiling: @ceiling + whole, shortfall, denominator }
  } else {
    Fraction { ceiling: @ceiling + whole - 1, shortfall: shortfall.sub(denominator), denominator }
  }
}

// Follows `plus` in a smaller unit, of which `scale` make one.
pub proof fn Fraction.adds_up(
  self,
  sum: Fraction,
  top: Int,
  bottom: Int,
  before: Int,
  added: Int,
  scale: Int,
) {
  require sum.is_sum(self, top, bottom), @equals(before, scale), added * bottom == top * scale
  claim sum.equals(before + added, scale)
}

pub proof fn Fraction.rounds_up(self, top: Int, bottom: Int) {
  require bottom >= 1, @equals(top, bottom)
  claim (@ceiling - 1) * bottom < top <= @ceiling * bottom
  claim @is_whole() == (top == @ceiling * bottom)
}
