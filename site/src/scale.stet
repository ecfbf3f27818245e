// Places amounts between the two edges of a drawing.
import ../../share/terms { Money }

pub data Scale { low: Money, high: Money }

pub fn Scale.around(amounts: [Money]) -> Scale {
  Scale { low: amounts.min() else 0, high: amounts.max() else 0 }
}

// It's 0 at the low edge and 1 at the high one. If those are the same, all is drawn in the middle.
pub fn Scale.share(self, amount: Money) -> F64 {
  if @high == @low { return 0.5 }
  F64((amount - @low).units) / F64((@high - @low).units)
}

expect Scale.around([5, -15, 0]).share(0) == 0.75
expect Scale.around([7, 7]).share(7) == 0.5
