// Turns a month's totals of downtime into the figures that the report asks for.
import ./assessment { Assessment }
import ./cases { Case }
import ./credit { Money, Share, Uptime }
import ./spans { TimeSet }

// What one total of downtime would earn.
pub data Earned { downtime: Duration, uptime: Uptime, share: Share, amount: Money }

pub data Bill {
  admitted: Earned,
  observed: Earned,
  claimed: Earned,
  disputed: Duration,
  at_stake: Money,  // the part of the claim that the admitted time alone wouldn't earn
}

pub fn Bill.of(case: Case, assessed: Assessment) -> Bill {
  proved require assessed.claimed.is_made_of(assessed.admitted.counted, assessed.disputed)

  claim result.admitted.is_for(case, assessed.admitted.counted)
  claim result.observed.is_for(case, assessed.observed.counted)
  claim result.claimed.is_for(case, assessed.claimed)
  claim result.disputed == assessed.disputed.length()
  claim result.admitted.amount.units + result.at_stake.units == result.claimed.amount.units

  // No minute is charged as both admitted and disputed, and disputing some never lowers the credit.
  claim result.claimed.downtime.micros()
    == result.admitted.downtime.micros() + result.disputed.micros()
  claim 0 <= result.at_stake <= result.claimed.amount <= case.terms.monthly_fee

  proof spans.lengths_of_parts(assessed.claimed, assessed.admitted.counted, assessed.disputed)
  admitted = earned(case, assessed.admitted.counted)
  claimed = earned(case, assessed.claimed)
  Bill {
    admitted,
    observed: earned(case, assessed.observed.counted),
    claimed,
    disputed: assessed.disputed.length(),
    at_stake: claimed.amount - admitted.amount,
  }
}

// Availability is over the whole month, even one that's still under way.
spec fn Earned.is_for(self, case: Case, down: TimeSet) -> Bool {
  @downtime == down.length()
    and @uptime.month == case.period.month.length().micros()
    and @uptime.up == @uptime.month - @downtime.micros()
    and @share == credit.share_earned(case.terms.credits, @uptime)
    and @amount == credit.amount(case.terms.monthly_fee, @share)
}

fn earned(case: Case, down: TimeSet) -> Earned {
  claim result.is_for(case, down)

  downtime = down.length()
  uptime = Uptime.of(case.period.month.length(), downtime)
  share = credit.share_earned(case.terms.credits, uptime)
  Earned { downtime, uptime, share, amount: credit.amount(case.terms.monthly_fee, share) }
}
