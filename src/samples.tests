// Values that several modules' tests build on.

import time
import ./amounts { Percent }
import ./claims { Claim, Role }
import ./places { Occasion, Territory }

pub fn day(text: Str) -> time.Date { time.Date.read(text) else panic("a test's dates are valid") }

pub fn occasion(date: Str = "2026-06-15", territory: Territory = "AR") -> Occasion {
  Occasion { date: day(date), territory }
}

// A worldwide claim with no end, whose id is its claimant's name.
pub fn claim_by(claimant: Str, role: Role, percent: Percent, work: Str = "Farol") -> Claim {
  Claim { id: claimant, claimant, work, role, percent, region: :world, from: day("2000-01-01") }
}
