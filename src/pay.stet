// Pay in its three parts, from either calculation.
import ./money { Money }

pub data Pay { bins: Money = 0, breaks: Money = 0, top_up: Money = 0 }

pub spec fn Pay.cents(self) -> Int { @bins.units + @breaks.units + @top_up.units }

pub fn Pay.total(self) -> Money {
  claim result.units == @cents()

  @bins + @breaks + @top_up
}

pub fn Pay.sum(parts: [Pay]) -> Pay {
  claim result.bins.units == parts.sum(pay => pay.bins.units)
  claim result.breaks.units == parts.sum(pay => pay.breaks.units)
  claim result.top_up.units == parts.sum(pay => pay.top_up.units)

  Pay {
    bins: parts.sum(pay => pay.bins),
    breaks: parts.sum(pay => pay.breaks),
    top_up: parts.sum(pay => pay.top_up),
  }
}
