// A design that's too large to work out can be bracketed between a small one, `low`, and one with
// perfect parts, `high`. Both ceilings.stet and caps.stet do that.

import ../builds { Build, relies_on_nothing, ways_of, ways_while }
import ./gains { gain_across }
import ./outages { Outage, nothing_down }

// `high` is as reliable as the other two, and only ties with the rival if it also ties with `low`.
// It needs `high_needs` of its members to work, and the other two need `needed`.
pub spec fn is_between(
  rival: Build,
  low: Build,
  needed: Int,
  high: Build,
  high_needs: Int,
  down: Outage,
) -> Bool {
  over_rival = gain_across(high, high_needs, rival, needed, down)
  over_low = gain_across(high, high_needs, low, needed, down)
  over_rival >= 0 and over_low >= 0 and if over_rival == 0 { over_low == 0 }
}

// The same, whatever is down.
pub spec fn is_bracketed(
  rival: Build,
  low: Build,
  needed: Int,
  high: Build,
  high_needs: Int,
) -> Bool {
  every down: Outage { is_between(rival, low, needed, high, high_needs, down) }
}

pub proof fn no_outage_matters(
  rival: Build,
  low: Build,
  needed: Int,
  high: Build,
  high_needs: Int,
) {
  require 1 <= needed <= Int.max_value()
  require is_between(rival, low, needed, high, high_needs, nothing_down())
  require relies_on_nothing(low), relies_on_nothing(rival)
  require every down: Outage {
    ways_while(high, high_needs, down) == ways_of(high, high_needs)
  }

  claim is_bracketed(rival, low, needed, high, high_needs)
}
