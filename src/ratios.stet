// Fractions of any size, for claims. Nothing here runs.

pub spec data Ratio { top: Int, bottom: Int }

pub spec fn Ratio.is_positive(self) -> Bool { @top > 0 and @bottom > 0 }

pub spec fn Ratio.equals(self, other: Ratio) -> Bool { @top * other.bottom == other.top * @bottom }

pub spec fn Ratio.is_at_most(self, bound: Int) -> Bool { @top <= bound * @bottom }

pub spec fn Ratio.times(self, top: Int, bottom: Int) -> Ratio {
  Ratio { top: @top * top, bottom: @bottom * bottom }
}

pub spec fn Ratio.over(self, other: Ratio) -> Ratio { @times(other.bottom, other.top) }

pub spec fn Ratio.plus(self, other: Ratio) -> Ratio {
  Ratio { top: @top * other.bottom + other.top * @bottom, bottom: @bottom * other.bottom }
}

pub spec fn sum_of(ratios: [Ratio]) -> Ratio {
  claim if (every ratio in ratios { ratio.is_positive() }) {
    result.bottom > 0 and result.top >= min(ratios.size, 1)
  }

  last = ratios.last() else return Ratio { top: 0, bottom: 1 }
  sum_of(ratios[..ratios.size - 1]).plus(last)
}

pub spec fn mean_of(ratios: [Ratio]) -> Ratio { sum_of(ratios).times(1, ratios.size) }

pub proof fn equality_is_transitive(a: Ratio, middle: Ratio, b: Ratio) {
  require middle.bottom > 0, a.equals(middle), middle.equals(b)
  claim a.equals(b)
}

pub proof fn equals_add_alike(a: Ratio, b: Ratio, a_more: Ratio, b_more: Ratio) {
  require a.equals(b), a_more.equals(b_more)
  claim a.plus(a_more).equals(b.plus(b_more))
}

pub proof fn equals_divide_alike(a: Ratio, b: Ratio, a_divisor: Ratio, b_divisor: Ratio) {
  require a.equals(b), a_divisor.equals(b_divisor)
  claim a.over(a_divisor).equals(b.over(b_divisor))
}

pub proof fn equals_share_a_bound(a: Ratio, b: Ratio, bound: Int) {
  require a.bottom > 0, b.bottom > 0, a.equals(b)
  claim a.is_at_most(bound) == b.is_at_most(bound)
}

pub proof fn equals_sum_alike(a: [Ratio], b: [Ratio]) {
  require a.size == b.size, every at, ratio in a { ratio.equals(b[at]) }
  claim sum_of(a).equals(sum_of(b))

  if a.size > 0 {
    last = a.size - 1
    equals_sum_alike(a[..last], b[..last])
    equals_add_alike(sum_of(a[..last]), sum_of(b[..last]), a[last], b[last])
  }
}
