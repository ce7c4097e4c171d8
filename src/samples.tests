// Values that several modules' tests build on.

import time
import ./amounts { Percent }
import ./claims { Claim, Role }
import ./places { Occasion, Territory }
import ./works { Expiry, Right, Segment, Work }

pub fn day(text: Str) -> time.Date { time.Date.read(text) else panic("a test's dates are valid") }

pub fn occasion(date: Str = "2026-06-15", territory: Territory = "AR") -> Occasion {
  Occasion { date: day(date), territory }
}

// A worldwide claim with no end, whose id is its claimant's name.
pub fn claim_by(claimant: Str, role: Role, percent: Percent, work: Str = "Farol") -> Claim {
  Claim { id: claimant, claimant, work, role, percent, region: :world, from: day("2000-01-01") }
}

// A right that ran out everywhere, long before any test's performance.
pub fn expired(right: Right) -> Expiry {
  Expiry { right, region: :world, protected_until: day("1990-12-31") }
}

pub fn song(id: Str, expiries: [Expiry] = []) -> Work { Work { id, kind: :song, expiries } }

pub fn arrangement(id: Str, source: Str, expiries: [Expiry] = []) -> Work {
  Work { id, kind: :arrangement(source), expiries }
}

// A medley with a minute of each source.
pub fn medley(id: Str, sources: [Str]) -> Work {
  Work { id, kind: :medley(sources.map(work => Segment { work, seconds: 60 })) }
}
