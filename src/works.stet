// What a work is made from, who has a part in it, and when its rights expire.

import time
import ./claims { Role }
import ./names { Name }
import ./places { Occasion, Region }

pub type Right = music | lyrics | arrangement
pub type Seconds = Int where it >= 1

// A stretch of playing time, in a set list or in a medley.
pub data Segment { work: Text, seconds: Seconds, is_instrumental: Bool = false }

pub type Segments = List<Segment> where it.size > 0, "must name at least one work"

pub type Kind = song | wordless | arrangement(source: Text) | medley(Segments)

pub data Expiry { right: Right, region: Region, protected_until: time.Date }

// A right is protected wherever no expiry says otherwise.
pub data Work {
  id: Name,
  kind: Kind,
  expiries: List<Expiry> = [],
  is_published_separately: Bool = false,  // a song's music and lyrics each have a publisher's share
}

// The work's own rights, without those of its sources.
pub fn Work.has_right(self, right: Right) -> Bool {
  match @kind {
    :song => right is :music | :lyrics
    :wordless => right is :music
    :arrangement(_) | :medley(_) => right is :arrangement
  }
}

// A `publisher` earns from all of the work's own rights, and any other role from just one.
table right_of(role: Role) -> Right? {
  :composer or :music_publisher  => :music
  :lyricist or :lyrics_publisher => :lyrics
  :arranger                      => :arrangement
  :publisher                     => none
}

pub fn Work.has_role(self, role: Role) -> Bool {
  if role is :music_publisher | :lyrics_publisher { return @is_published_separately }
  right = right_of(role) else return not @is_published_separately
  @has_right(right)
}

// The works that this one is made from. An arrangement's only source has all of its time.
pub spec fn Work.made_from(self) -> [Segment] {
  if @kind is :arrangement(source) { return [Segment { work: source, seconds: 1 }] }
  if @kind is :medley(segments) { segments } else { [] }
}

pub fn Work.sources(self) -> List<Segment> {
  claim result == @made_from()

  match @kind {
    :song | :wordless => []
    :arrangement(source) => [Segment { work: source, seconds: 1 }]
    :medley(segments) => segments
  }
}

// Whether the occasion falls within each of the right's terms in that territory, if it has any.
pub spec fn Work.protects(self, right: Right, occasion: Occasion) -> Bool {
  every expiry in @expiries {
    if expiry.right == right and expiry.region.covers(occasion.territory) {
      occasion.date <= expiry.protected_until
    }
  }
}

pub spec fn Work.protects_any_right(self, occasion: Occasion) -> Bool {
  match @kind {
    :song => @protects(:music, occasion) or @protects(:lyrics, occasion)
    :wordless => @protects(:music, occasion)
    :arrangement(_) | :medley(_) => @protects(:arrangement, occasion)
  }
}

// Whether the role still has a right to earn from.
pub spec fn Work.protects_role(self, role: Role, occasion: Occasion) -> Bool {
  match role {
    :composer | :music_publisher => @protects(:music, occasion)
    :lyricist | :lyrics_publisher => @protects(:lyrics, occasion)
    :arranger => @protects(:arrangement, occasion)
    :publisher => @protects_any_right(occasion)
  }
}

pub fn Work.has_expired(self, right: Right, occasion: Occasion) -> Bool {
  claim result == not @protects(right, occasion)

  @expiries.any(expiry => {
    expiry.right == right
      and expiry.region.covers(occasion.territory)
      and expiry.protected_until < occasion.date
  })
}

pub fn Work.expired_rights(self, occasion: Occasion) -> Set<Right> {
  claim every right: Right { result.has(right) == not @protects(right, occasion) }

  Set.of(Right.all.filter(right => @has_expired(right, occasion)))
}

pub fn Work.has_wholly_expired(self, occasion: Occasion) -> Bool {
  claim result == not @protects_any_right(occasion)

  Right.all.all(right => not @has_right(right) or @has_expired(right, occasion))
}

pub fn Work.has_expired_for(self, role: Role, occasion: Occasion) -> Bool {
  claim result == not @protects_role(role, occasion)

  right = right_of(role) else return @has_wholly_expired(occasion)
  @has_expired(right, occasion)
}
