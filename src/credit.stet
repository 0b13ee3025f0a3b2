// Turns a month's downtime into a service credit.
import json { Json }

pub type Percent = Decimal(4)
pub type Share = Percent where 0 <= it <= 100
pub type Money = Decimal(2)
pub type Amount = Money where it >= 0

// A month whose availability is under `below` earns `percent` of the fee.
pub data Tier is Json { below: Share, percent: Share }

const units_in_whole = 1_000_000  // 100%, in a Percent's units
const longest_month = 31 * 24 * 60 * 60 * 1_000_000

// Availability as an exact fraction, in microseconds.
pub data Uptime { up: Int, month: Int } where 0 <= up <= month and 0 < month <= longest_month

pub fn Uptime.of(month: Duration, downtime: Duration) -> Uptime {
  require 0s <= downtime <= month and 0 < month.micros() <= longest_month

  claim result.month == month.micros() and result.up == month.micros() - downtime.micros()

  Uptime { up: month.micros() - downtime.micros(), month: month.micros() }
}

// Cross-multiplies, so that nothing is rounded before the comparison.
fn Uptime.is_below(self, threshold: Share) -> Bool {
  @up * units_in_whole < threshold.units * @month
}

// up / month < threshold / 100, where a threshold has 10,000 units to the percent.
spec fn misses(uptime: Uptime, threshold: Share) -> Bool {
  uptime.up * 100 * 10_000 < threshold.units * uptime.month
}

// This is only for printing. It's rounded down, so that a month which missed a threshold by a hair
// never looks as if it met it.
pub fn Uptime.shown(self) -> Percent {
  claim every threshold: Share { (result < threshold) == misses(self, threshold) }

  Percent.units(@up * units_in_whole / @month)
}

// Returns the share of the fee that's owed. Tiers don't add up, and may be in any order.
pub fn share_earned(tiers: [Tier], uptime: Uptime) -> Share {
  claim every tier in tiers {
    if misses(uptime, tier.below) { result >= tier.percent }
  }

  claim result == 0 or any tier in tiers { misses(uptime, tier.below) and result == tier.percent }

  var best: Share = 0
  for tier in tiers {
    if uptime.is_below(tier.below) and tier.percent > best { best = tier.percent }
  }

  best
}

pub proof fn more_downtime_never_earns_less(tiers: [Tier], better: Uptime, worse: Uptime) {
  require better.month == worse.month, worse.up <= better.up

  claim share_earned(tiers, worse) >= share_earned(tiers, better)
}

pub proof fn a_perfect_month_earns_nothing(tiers: [Tier], uptime: Uptime) {
  require uptime.up == uptime.month

  claim share_earned(tiers, uptime) == 0
}

// Returns that share of the fee, to the nearest cent, with half a cent rounded up.
pub fn amount(fee: Amount, share: Share) -> Money {
  claim 0 <= result <= fee
  claim -500_000 < result.units * 1_000_000 - fee.units * share.units <= 500_000

  fee.mul_div(share.units, units_in_whole, :half_up) else panic("a share is at most the fee")
}
