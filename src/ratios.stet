// Fractions of any size, for claims. Nothing here runs.

pub spec data Ratio { top: Int, bottom: Int }

pub spec fn Ratio.is_positive(self) -> Bool { @top > 0 and @bottom > 0 }

pub spec fn Ratio.equals(self, other: Ratio) -> Bool { @top * other.bottom == other.top * @bottom }

pub spec fn Ratio.times(self, top: Int, bottom: Int) -> Ratio {
  Ratio { top: @top * top, bottom: @bottom * bottom }
}
