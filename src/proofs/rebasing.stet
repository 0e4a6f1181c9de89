// Rebasing never counts as a movement, however the series are rounded. Nothing here runs.
part of linking

// From one month to the next, the linked index moves just as one published series does. That
// includes the step across a link, except from a base year into a series that begins right after
// it.
pub proof fn each_step_is_a_published_one(chain: [Series], month: YearMonth, next: YearMonth) {
  require chain.size > 0, month.months_until(next) == 1

  claim if read_month(chain, month) returns then {
    if read_month(chain, next) returns now {
      source(chain, next) is some(at)
        and if chain[at].first_month < next {
          chain[at].values.has(month)
            and now.level.ratio()
              .equals(then.level.ratio().times(points(chain[at], next), points(chain[at], month)))
        } else {
          month == YearMonth { year: chain[at].base_year, month: 12 }
        }
    }
  }

  if has_level(chain, month)
      and has_level(chain, next)
      and source(chain, next) is some(at)
      and chain[at].first_month < next {
    if source(chain, month) != at { series_agree_where_they_are_linked(chain, at) }

    same_scale_cancels(
      linked_level(chain, month),
      scale(chain, at),
      points(chain[at], month),
      points(chain[at], next),
    )
  }
}

// Each series on the way to a reading is linked just where it takes over: in its predecessor's last
// month, or in the base year that ends then. So the two have had no time to drift apart.
pub proof fn no_link_is_out_of_date(chain: [Series], month: YearMonth, at: Int) {
  require at > 0, levels.takes_over(chain, at)

  spec ended = chain[predecessor(chain, at)].last_month

  claim if ended < month and read_month(chain, month) returns _ {
    chain[at].values.has(ended) or ended == YearMonth { year: chain[at].base_year, month: 12 }
  }

  if ended < month and has_level(chain, month) and source(chain, month) is some(last) {
    levels.earlier_links_are_needed(chain, at, last)
  }
}

// In the month of a link, the new series gives the level that the old one does.
pub proof fn series_agree_where_they_are_linked(chain: [Series], at: Int) {
  require 0 < at < chain.size, overlap(chain[predecessor(chain, at)], chain[at])

  spec month = chain[predecessor(chain, at)].last_month

  claim linked_level(chain, month).equals(scale(chain, at).times(points(chain[at], month), 1))
}

proof fn same_scale_cancels(level: Ratio, factor: Ratio, then: Int, now: Int) {
  require level.equals(factor.times(then, 1))
  claim factor.times(now, 1).equals(level.times(now, then))
}

// Adding series to an index changes no month that could be read without them.
pub proof fn new_series_change_no_earlier_month(chain: [Series], count: Int, month: YearMonth) {
  require 0 < count <= chain.size

  claim if has_level(chain[..count], month) {
    has_level(chain, month) and linked_level(chain, month) == linked_level(chain[..count], month)
  }

  if source(chain[..count], month) is some(at) { new_series_change_no_scale(chain, count, at) }
}

proof fn new_series_change_no_scale(chain: [Series], count: Int, at: Int) {
  require 0 <= at < count <= chain.size
  decreases at

  claim scale(chain[..count], at) == scale(chain, at)
  claim has_scale(chain[..count], at) == has_scale(chain, at)

  if at > 0 {
    new_series_change_no_scale(chain, count, predecessor(chain, at))
  }
}

// `first`, `older` and `newer` are the sizes of a point in three series.
proof fn link_converts_points(factor: Fraction, link: Link, first: Int, older: Int, newer: Int) {
  require factor.equals(older, first),
    link.old_points.units * older == link.new_points.units * newer
  claim factor.ratio()
    .times(link.old_points.units, link.new_points.units)
    .equals(Ratio { top: newer, bottom: first })
}
