// Where and when music is played, and the regions that claims and expiries apply to.

import time

// Only one spelling is accepted, or a claim on all but "ar" would earn in "AR".
pub type Territory = Text where is_country_code(it), "must be two capital letters, such as AR"

pub type Region = world | only(List<Territory>) | except(List<Territory>)

pub data Occasion { date: time.Date, territory: Territory }

fn is_country_code(text: Str) -> Bool {
  text.size == 2 and text[0] is 'A'..='Z' and text[1] is 'A'..='Z'
}

pub fn Region.covers(self, territory: Territory) -> Bool {
  match self {
    :world => true
    :only(listed) => listed.has(territory)
    :except(listed) => not listed.has(territory)
  }
}

test "a territory has one spelling" {
  expect is_country_code("AR")
  expect not is_country_code(each("", "A", "ar", "Ar", "ARG", "A ", "Ñ"))
}
