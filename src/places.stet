// Where and when music is played, and the regions that claims and expiries apply to.

import time

// Only one spelling is accepted, or a claim on all but "ar" would earn in "AR".
pub type Territory = Text where is_country_code(it), "must be two capital letters, such as AR"

pub type Region = world | only(List<Territory>) | except(List<Territory>)

pub data Occasion { date: time.Date, territory: Territory }

fn is_country_code(text: Str) -> Bool {
  text.size == 2 and text[0] is 'A'..='Z' and text[1] is 'A'..='Z'
}

pub fn Region.covers(self, territory: Territory) -> Bool {
  // The rule about expired rights calls this too, so it can't catch a slip in it.
  claim if self is :world { result }
  claim if self is :only(listed) {
    result == any place in listed { place == territory }
  }

  claim if self is :except(listed) {
    result == every place in listed { place != territory }
  }

  match self {
    :world => true
    :only(listed) => listed.has(territory)
    :except(listed) => not listed.has(territory)
  }
}

// Two regions that each cover the rest of the world are taken to overlap.
pub fn Region.overlaps(self, other: Region) -> Bool {
  if self is :only(listed) { return listed.any(territory => other.covers(territory)) }
  if other is :only(listed) { return listed.any(territory => @covers(territory)) }
  true
}

test "regions overlap if some territory is in both" {
  regions: List<Region> = [
    :world,
    :only([]),
    :only(["AR"]),
    :only(["AR", "UY"]),
    :only(["UY"]),
    :except(["AR"]),
  ]
  first = each(regions)
  second = each(regions)
  territories: List<Territory> = ["AR", "UY", "JP"]
  expect first.overlaps(second)
    == territories.any(place => first.covers(place) and second.covers(place))
}

test "a territory has one spelling" {
  expect is_country_code("AR")
  expect not is_country_code(each("", "A", "ar", "Ar", "ARG", "A ", "Ñ"))
}
