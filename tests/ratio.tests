// Schoolbook fractions for the model, so that it shares no arithmetic with the package.

import big { Integer }

pub data Ratio { top: Integer, bottom: Integer }

pub fn whole(n: Int) -> Ratio {
  Ratio { top: Integer.from_int(n), bottom: Integer.from_int(1) }
}

fn reduced(top: Integer, bottom: Integer) -> Ratio {
  common = top.magnitude.gcd(bottom.magnitude).to_integer()
  Ratio {
    top: top.div_rem_floor(common)?.quotient else panic("division by zero"),
    bottom: bottom.div_rem_floor(common)?.quotient else panic("division by zero"),
  }
}

pub fn Ratio.plus(self, other: Ratio) -> Ratio {
  reduced(@top.mul(other.bottom).add(other.top.mul(@bottom)), @bottom.mul(other.bottom))
}

pub fn Ratio.minus(self, other: Ratio) -> Ratio { @plus(Ratio { ..other, top: other.top.neg() }) }

pub fn Ratio.times(self, other: Ratio) -> Ratio {
  reduced(@top.mul(other.top), @bottom.mul(other.bottom))
}

pub fn Ratio.over(self, other: Ratio) -> Ratio {
  require other.top.sign() > 0

  reduced(@top.mul(other.bottom), @bottom.mul(other.top))
}

pub fn Ratio.floor(self) -> Int {
  @top.div_rem_floor(@bottom)?.quotient.to_int() else panic("it's no more than an item's size")
}

pub fn Ratio.is_below(self, other: Ratio) -> Bool {
  @top.mul(other.bottom).compare(other.top.mul(@bottom)) < 0
}

pub fn Ratio.is_within(self, limit: Int) -> Bool {
  not whole(limit).is_below(self) and not @is_below(whole(-limit))
}
