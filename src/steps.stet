// Decides how far one review moves a price toward its formula price.
import json { Json }
import ./amounts { Euros, Portion, Price, hundred_percent }
import ./fractions { is_rounding }
import ./limits { Margin }
import ./rounding { Increment, is_between, is_close, is_round, nearest_multiple, round_back }

// Each is a percentage of the price that's in force before the review.
pub data ReviewLimits {
  threshold_percent: Margin? = none,
  max_rise: Margin? = none,
  max_fall: Portion? = none,
}

pub ReviewLimits is Json { null_is_none = false }

// A percentage has no upper bound, so its amount may be too large for Euros.
pub type Cents = i128 where it >= 0

// What the review limits come to at one review.
pub data LimitAmounts { threshold: Cents?, max_rise: Cents?, max_fall: Cents? }

// What decided a step.
pub type Outcome = in_full | within_threshold | capped | back_to_original

pub data Step {
  before: Price,
  formula: Price,
  amounts: LimitAmounts,
  outcome: Outcome,
  to_the_cent: Price,  // This differs from `after` only if a capped price was rounded.
  after: Price,
}

// Whether `amount` is this percentage of the price, to the cent, or there's neither.
pub spec fn is_amount(amount: Cents?, percent: Margin?, price: Price) -> Bool {
  limit = percent else return amount is none
  amount is some(cents) and is_rounding(cents, price.units * limit.units, hundred_percent.units)
}

pub spec fn LimitAmounts.are_for(self, limits: ReviewLimits, price: Price) -> Bool {
  is_amount(@threshold, limits.threshold_percent, price)
    and is_amount(@max_rise, limits.max_rise, price)
    and is_amount(@max_fall, limits.max_fall, price)
}

pub spec fn Step.is_within_threshold(self) -> Bool {
  @amounts.threshold is some(threshold) and (@formula.units - @before.units).abs() <= threshold
}

// Whether the review limits would let the price end up here.
pub spec fn Step.allows(self, price: Price) -> Bool {
  (price == @before or not @is_within_threshold())
    and not (@amounts.max_rise is some(rise) and price.units - @before.units > rise)
    and not (@amounts.max_fall is some(fall) and @before.units - price.units > fall)
}

pub spec fn is_on_formulas_side(price: Price, formula: Price, original: Price) -> Bool {
  (price <= original or formula > original) and (price >= original or formula < original)
}

pub fn ReviewLimits.step(
  self,
  original: Price,
  before: Price,
  formula: Price,
  round_to: Increment?,
) -> Step {
  claim never panics
  claim result.before == before and result.formula == formula
  claim result.amounts.are_for(self, before)

  // The price moves only toward the formula price, and never past it.
  claim is_between(result.after, before, formula)

  // It's above the original only if the formula price is, and below it only if that is.
  claim is_on_formulas_side(result.after, formula, original)

  // It breaks a limit only to return to the original price, and then only because it has to.
  claim result.allows(result.after) or result.after == original
  claim every price: Price {
    if result.allows(price)
        and is_between(price, before, formula)
        and is_on_formulas_side(price, formula, original) {
      result.allows(result.after)
    }
  }

  // Nothing is held back that the limits would allow, except to get a round price.
  claim every price: Price {
    if result.allows(price) and is_between(price, before, formula) {
      is_between(result.to_the_cent, price, formula)
        and if is_round(price, round_to) { is_between(result.after, price, formula) }
    }
  }

  // Only a capped price is rounded, and to the nearest multiple if the rules above allow that.
  claim is_close(result.after, result.to_the_cent, round_to)
  claim if result.outcome is :capped {
    result.allows(result.to_the_cent)
      and (is_round(result.after, round_to) or result.after == before or result.after == original)
  } else {
    result.after == result.to_the_cent
  }

  claim every price: Price {
    if result.outcome is :capped
        and round_to is some(increment)
        and price.units == nearest_multiple(result.to_the_cent, increment)
        and result.allows(price)
        and is_between(price, before, formula)
        and is_on_formulas_side(price, formula, original) {
      result.after == price
    }
  }

  // Rounding never makes a product free.
  claim if result.to_the_cent > 0 { result.after > 0 }

  // The outcome names what decided the step.
  claim match result.outcome {
    :in_full => result.after == formula and not result.is_within_threshold()
    :within_threshold => result.after == before and result.is_within_threshold()
    :capped => result.after != formula and not result.is_within_threshold()
    :back_to_original => result.after == original
  }

  claim (result.outcome is :back_to_original) == not result.allows(result.after)

  amounts = LimitAmounts {
    threshold: @threshold_percent.map(percent => amount_of(percent, before)),
    max_rise: @max_rise.map(percent => amount_of(percent, before)),
    max_fall: @max_fall.map(percent => amount_of(percent, before)),
  }

  (reached, outcome) = amounts.move(before, formula)
  if (reached > original and formula <= original) or (reached < original and formula >= original) {
    return Step {
      before,
      formula,
      amounts,
      outcome: :back_to_original,
      to_the_cent: original,
      after: original,
    }
  }

  var after = reached
  if outcome is :capped and round_to is some(increment) {
    // A multiple that's further on would break the cap, even if it's the nearest. And a price that
    // has crossed the original mustn't be rounded back across it.
    start = if before < original <= reached or reached <= original < before {
      original
    } else {
      before
    }

    after = round_back(reached, increment, start)
  }

  Step { before, formula, amounts, outcome, to_the_cent: reached, after }
}

fn amount_of(percent: Margin, price: Price) -> Cents {
  claim is_rounding(result, price.units * percent.units, hundred_percent.units)

  (i128(price.units) * percent.units + hundred_percent.units / 2) / hundred_percent.units
}

fn LimitAmounts.move(self, before: Price, formula: Price) -> (Price, Outcome) {
  gap = (formula - before).units
  if @threshold is some(threshold) and gap.abs() <= threshold { return (before, :within_threshold) }
  if @max_rise is some(rise) and gap > rise { return (before + Euros.units(Int(rise)), :capped) }
  if @max_fall is some(fall) and -gap > fall { return (before - Euros.units(Int(fall)), :capped) }
  (formula, :in_full)
}
