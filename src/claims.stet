// Who says that they own what, and which of those claims count at a performance.

import time
import ./amounts { Percent }
import ./names { Name }
import ./places { Occasion, Region }

// A song that's published separately has the last two in place of `publisher`.
pub table Role     | in_words: Str {
  composer         | "composer"
  lyricist         | "lyricist"
  arranger         | "arranger"
  publisher        | "publisher"
  music_publisher  | "music publisher"
  lyrics_publisher | "lyrics publisher"
}

// A claim to a percentage of one role's share of one work, so two equal co-writers claim 50 each.
// Both of its dates are included.
pub data Claim {
  id: Name,
  claimant: Name,
  work: Text,
  role: Role,
  percent: Percent,
  region: Region,
  from: time.Date,
  until: time.Date? = none,
}
  where percent > 0, "must claim more than 0 percent",
    from <= (until else from), "must not end before it begins"

// The claims, indexed by the work and the role that they name.
pub type Register { pub readonly claims: List<Claim>, by_share: Map<(Text, Role), List<Claim>> }
  claim every filed in @claims { @by_share.has((filed.work, filed.role)) }
  claim every key, group in @by_share {
    identical(group, @claims.filter(filed => (filed.work, filed.role) == key))
  }

// Whether the occasion is inside the claim's dates and territory.
pub spec fn is_within_terms(filed: Claim, occasion: Occasion) -> Bool {
  if occasion.date < filed.from { return false }
  if filed.until is some(last_day) and last_day < occasion.date { return false }
  match filed.region {
    :world => true
    :only(listed) => any territory in listed { territory == occasion.territory }
    :except(listed) => every territory in listed { territory != occasion.territory }
  }
}

// The claims that count for one role's share of a work, in the order that they were filed.
pub spec fn standing(claims: [Claim], work: Text, role: Role, occasion: Occasion) -> [Claim] {
  claims.filter(
    filed => filed.work == work and filed.role == role and is_within_terms(filed, occasion)
  )
}

fn Claim.is_in_force(self, occasion: Occasion) -> Bool {
  claim result == is_within_terms(self, occasion)

  @from <= occasion.date <= (@until else occasion.date) and @region.covers(occasion.territory)
}

pub fn Register.new(claims: [Claim]) -> Register {
  claim identical(result.claims, claims)

  Register { claims, by_share: claims.group_by(filed => (filed.work, filed.role)) }
}

pub fn Register.in_force(self, work: Text, role: Role, occasion: Occasion) -> List<Claim> {
  claim identical(result, standing(@claims, work, role, occasion))

  proof standing_in_two_steps(@claims, work, role, occasion)
  group = @by_share.get((work, role)) else return []
  group.filter(filed => filed.is_in_force(occasion))
}

// Looking up a share and then testing its claims finds the same ones as testing every claim.
proof fn standing_in_two_steps(claims: [Claim], work: Text, role: Role, occasion: Occasion) {
  spec group = claims.filter(filed => (filed.work, filed.role) == (work, role))
  claim identical(
    standing(claims, work, role, occasion),
    group.filter(filed => filed.is_in_force(occasion)),
  )
}
