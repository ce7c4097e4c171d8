// Where and when music is played, and the regions that claims and expiries apply to.

import time

// A code such as "AR". `distribute` refuses an unknown one. A `where` here couldn't name the code,
// and would panic in a caller's program.
pub type Territory = Text

pub type Region = world | only(List<Territory>) | except(List<Territory>)

pub data Occasion { date: time.Date, territory: Territory }

// Those of ISO 3166-1, and XK for Kosovo.
const codes = """
  AD AE AF AG AI AL AM AO AQ AR AS AT AU AW AX AZ BA BB BD BE BF BG BH BI BJ
  BL BM BN BO BQ BR BS BT BV BW BY BZ CA CC CD CF CG CH CI CK CL CM CN CO CR
  CU CV CW CX CY CZ DE DJ DK DM DO DZ EC EE EG EH ER ES ET FI FJ FK FM FO FR
  GA GB GD GE GF GG GH GI GL GM GN GP GQ GR GS GT GU GW GY HK HM HN HR HT HU
  ID IE IL IM IN IO IQ IR IS IT JE JM JO JP KE KG KH KI KM KN KP KR KW KY KZ
  LA LB LC LI LK LR LS LT LU LV LY MA MC MD ME MF MG MH MK ML MM MN MO MP MQ
  MR MS MT MU MV MW MX MY MZ NA NC NE NF NG NI NL NO NP NR NU NZ OM PA PE PF
  PG PH PK PL PM PN PR PS PT PW PY QA RE RO RS RU RW SA SB SC SD SE SG SH SI
  SJ SK SL SM SN SO SR SS ST SV SX SY SZ TC TD TF TG TH TJ TK TL TM TN TO TR
  TT TV TW TZ UA UG UM US UY UZ VA VC VE VG VI VN VU WF WS XK YE YT ZA ZM ZW
  """

const territories: Set<Text> = Set.of(codes.words().map(code => Text(code)))

pub fn is_territory(code: Str) -> Bool { territories.has(code) }

// The region names only territories that exist, and isn't an empty `only`.
pub spec fn Region.is_real(self) -> Bool {
  match self {
    :world => true
    :only(listed) => listed.size > 0 and every code in listed { is_territory(code) }
    :except(listed) => every code in listed { is_territory(code) }
  }
}

pub fn Region.covers(self, territory: Territory) -> Bool {
  // The rule about expired rights calls this too, so it can't catch a slip in it.
  claim if self is :world { result }
  claim if self is :only(listed) {
    result == any place in listed { place == territory }
  }

  claim if self is :except(listed) {
    result == every place in listed { place != territory }
  }

  match self {
    :world => true
    :only(listed) => listed.has(territory)
    :except(listed) => not listed.has(territory)
  }
}

pub fn Region.overlaps(self, other: Region) -> Bool {
  if self is :only(listed) { return listed.any(territory => other.covers(territory)) }
  if other is :only(listed) { return listed.any(territory => @covers(territory)) }
  territories.any(territory => @covers(territory) and other.covers(territory))
}

test "regions overlap if some territory is in both" {
  regions: List<Region> = [
    :world,
    :only([]),
    :only(["AR"]),
    :only(["AR", "UY"]),
    :only(["UY"]),
    :except(["AR"]),
    :except(territories.keys().filter(code => code != "AR")),
  ]
  first = each(regions)
  second = each(regions)
  expect first.overlaps(second)
    == territories.any(place => first.covers(place) and second.covers(place))
}

test "a territory has one spelling" {
  expect is_territory("AR")
  expect not is_territory(each("", "A", "ar", "Ar", "ARG", "A ", "Ñ"))
}

test "there are 250 territories, and none is a former country or a reserved code" {
  expect territories.size == 250 and territories.keys().is_sorted()
  expect territories.all(code => code.size == 2 and code.bytes.all(letter => letter is 'A'..='Z'))
  expect ["AD", "GB", "XK", "ZW"].all(code => is_territory(code))
  expect not ["UK", "EU", "RA", "ZZ", "SU", "YU", "AN"].any(code => is_territory(code))
}
