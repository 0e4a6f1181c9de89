// Fractions of any size, for claims. Nothing here runs.

pub spec data Ratio { top: Int, bottom: Int }

pub spec fn Ratio.is_positive(self) -> Bool { @top > 0 and @bottom > 0 }

pub spec fn Ratio.equals(self, other: Ratio) -> Bool { @top * other.bottom == other.top * @bottom }

pub spec fn Ratio.times(self, top: Int, bottom: Int) -> Ratio {
  Ratio { top: @top * top, bottom: @bottom * bottom }
}

pub spec fn Ratio.plus(self, other: Ratio) -> Ratio {
  Ratio { top: @top * other.bottom + other.top * @bottom, bottom: @bottom * other.bottom }
}

pub spec fn sum_of(ratios: [Ratio]) -> Ratio {
  claim if (every ratio in ratios { ratio.is_positive() }) {
    result.bottom > 0 and result.top >= min(ratios.size, 1)
  }

  last = ratios.last() else return Ratio { top: 0, bottom: 1 }
  sum_of(ratios[..ratios.size - 1]).plus(last)
}

pub spec fn mean_of(ratios: [Ratio]) -> Ratio { sum_of(ratios).times(1, ratios.size) }

pub proof fn equality_is_transitive(a: Ratio, middle: Ratio, b: Ratio) {
  require middle.bottom > 0, a.equals(middle), middle.equals(b)
  claim a.equals(b)

  prove (a.top * b.bottom) * middle.bottom == (b.top * a.bottom) * middle.bottom
}

pub proof fn equals_add_alike(a: Ratio, b: Ratio, more: Ratio) {
  require a.equals(b)
  claim a.plus(more).equals(b.plus(more))
}
