// Turns set lists, works, claims and a table into a statement.

part harms, proofs/harms

import json { Json }
import ./allocation {
  Performance, allocate, covers_set_list, follows_expiries, follows_time_and_table,
  trail_stays_within,
}
import ./amounts { Money, Totals }
import ./catalog { Catalog }
import ./claims { Claim, Register, Role, is_within_terms, standing }
import ./problems { Mention, Problem }
import ./settlement { Settlement, Share, is_overclaimed, settle }
import ./sharing { Table }
import ./works { Work }
import ./places { Occasion, Region, is_territory }

pub data Dossier is Json { works: List<Work>, claims: List<Claim>, performances: List<Performance> }

// What became of one performance's fee, share by share.
pub data Distribution { performance: Text, totals: Totals, settlements: List<Settlement> }

// There's a distribution for each performance, in the dossier's order.
pub data Statement { royalties: Money, totals: Totals, distributions: List<Distribution> }

pub spec fn Distribution.shares(self) -> [Share] { @settlements.map(settled => settled.share) }

// Each share is fully accounted for, and the totals are those of the shares.
pub spec fn Distribution.is_balanced(self) -> Bool {
  @settlements.all(settled => settled.is_balanced())
    and @totals.paid.units == @settlements.sum(settled => settled.totals.paid.units)
    and @totals.frozen.units == @settlements.sum(settled => settled.totals.frozen.units)
    and @totals.unclaimed.units == @settlements.sum(settled => settled.totals.unclaimed.units)
}

pub spec fn Statement.is_balanced(self) -> Bool {
  @distributions.all(part => part.is_balanced())
    and @totals.paid.units == @distributions.sum(part => part.totals.paid.units)
    and @totals.frozen.units == @distributions.sum(part => part.totals.frozen.units)
    and @totals.unclaimed.units == @distributions.sum(part => part.totals.unclaimed.units)
}

// Each share is settled by the claims on its own work and role, at that date and place.
pub spec fn Distribution.honors(self, claims: [Claim], performance: Performance) -> Bool {
  every settled in @settlements {
    settled.honors(standing(claims, settled.share.work, settled.share.role, performance.occasion()))
  }
}

// Even a share's spare cents are decided by nothing but that share and the claims in force on it.
pub spec fn Distribution.is_settled_by(self, claims: [Claim], performance: Performance) -> Bool {
  every settled in @settlements {
    own = standing(claims, settled.share.work, settled.share.role, performance.occasion())
    settle(settled.share, own) returns _ and settled == settle(settled.share, own)
  }
}

pub spec fn Distribution.heeds_expiries(self, works: [Work], performance: Performance) -> Bool {
  every settled in @settlements {
    follows_expiries(settled.share, works, performance.occasion())
  }
}

pub spec fn Dossier.has_real_places(self) -> Bool {
  (every work in @works {
    every expiry in work.expiries { expiry.region.is_real() }
  })
    and (every filed in @claims { filed.region.is_real() })
    and every performance in @performances { is_territory(performance.territory) }
}

pub fn distribute(dossier: Dossier, society: Table) -> Statement fails Problem {
  // Paid, frozen and unclaimed amounts equal the royalties, for each performance and over all.
  claim if succeeds {
    result.is_balanced()
      and result.totals.cents() == result.royalties.units
      and result.royalties.units == dossier.performances.sum(performance => performance.fee.units)
  }

  claim if succeeds {
    result.distributions.size == dossier.performances.size
      and every i, performance in dossier.performances {
        result.distributions[i].performance == performance.id
          and result.distributions[i].totals.cents() == performance.fee.units
          and result.distributions[i].honors(dossier.claims, performance)
      }
  }

  // No statement is made from a dossier that names an unknown territory.
  claim if succeeds { dossier.has_real_places() }

  // An id names just one thing.
  claim if succeeds {
    dossier.works.all_distinct(work => work.id)
      and dossier.claims.all_distinct(filed => filed.id)
      and dossier.performances.all_distinct(performance => performance.id)
  }

  // A share is called expired exactly if its right has expired.
  claim if succeeds {
    every i, performance in dossier.performances {
      result.distributions[i].heeds_expiries(dossier.works, performance)
    }
  }

  // Each fee follows the playing time and the table back to its sources.
  claim if succeeds {
    Catalog.new(dossier.works) returns catalog and every i, performance in dossier.performances {
      follows_time_and_table(result.distributions[i].shares(), performance, catalog, society.rows)
    }
  }

  // The shares are worked out without the claims, and each is settled with only its own.
  claim if succeeds {
    Catalog.new(dossier.works) returns catalog and every i, performance in dossier.performances {
      allocate(performance, catalog, society) returns shares
        and result.distributions[i].shares() == shares
        and result.distributions[i].is_settled_by(dossier.claims, performance)
    }
  }

  check_places(dossier)
  catalog = Catalog.new(dossier.works)
  check_claims(dossier.claims, catalog)
  check_performance_ids(dossier.performances)
  royalties = total_fees(dossier.performances)
  register = Register.new(dossier.claims)

  var totals = Totals {}, distributions = List<Distribution>()
  for performance in dossier.performances {
    distribution = distribute_fee(performance, catalog, society, register)
    totals.add(distribution.totals)
    distributions.push(distribution)
  }

  Statement { royalties, totals, distributions }
}

fn distribute_fee(
  performance: Performance,
  catalog: Catalog,
  society: Table,
  register: Register,
) -> Distribution {
  claim if succeeds { result.performance == performance.id }
  claim if succeeds {
    result.is_balanced() and result.totals.cents() == performance.fee.units
  }

  claim if succeeds { result.honors(register.claims, performance) }
  claim if succeeds { result.heeds_expiries(catalog.works, performance) }
  claim if succeeds {
    follows_time_and_table(result.shares(), performance, catalog, society.rows)
  }

  claim if succeeds {
    allocate(performance, catalog, society) returns shares and result.shares() == shares
  }

  claim if succeeds { result.is_settled_by(register.claims, performance) }

  shares = allocate(performance, catalog, society)
  var totals = Totals {}, settlements = List<Settlement>()
  for share in shares {
    settled = settle(share, register.in_force(share.work, share.role, performance.occasion()))
    totals.add(settled.totals)
    settlements.push(settled)
  }

  Distribution { performance: performance.id, totals, settlements }
}

// A mistyped code would let a claim earn in a country that it leaves out, or never earn at all.
fn check_places(dossier: Dossier) {
  claim succeeds == dossier.has_real_places()

  for work in dossier.works {
    for expiry in work.expiries { check_region(expiry.region, :in_expiry(work.id)) }
  }

  for filed in dossier.claims { check_region(filed.region, :in_claim(filed.id)) }
  for performance in dossier.performances {
    check_territory(performance.territory, :in_performance(performance.id))
  }
}

fn check_region(region: Region, mention: Mention) {
  claim succeeds == region.is_real()

  match region {
    :world => {}
    :only([]) => fail Problem.empty_region(mention)
    :only(listed) | :except(listed) => for code in listed { check_territory(code, mention) }
  }
}

fn check_territory(code: Str, mention: Mention) {
  if not is_territory(code) { fail Problem.unknown_territory(mention, code) }
}

// A claim on a missing work or role is a slip, which would leave its owner unpaid.
fn check_claims(claims: [Claim], catalog: Catalog) {
  claim if succeeds { claims.all_distinct(filed => filed.id) }

  var ids = Set<Text>()
  for filed in claims {
    if not ids.add(filed.id) { fail Problem.repeated_claim(filed.id) }
    work = catalog.find(filed.work) else fail Problem.unknown_claimed(filed.id, filed.work)
    if not work.has_role(filed.role) { fail Problem.no_such_role(filed.id, work.id, filed.role) }
  }
}

fn check_performance_ids(performances: [Performance]) {
  claim if succeeds { performances.all_distinct(performance => performance.id) }

  var ids = Set<Text>()
  for performance in performances {
    if not ids.add(performance.id) { fail Problem.repeated_performance(performance.id) }
  }
}

// Every other amount is a part of this one, so once it fits, no later sum can overflow.
fn total_fees(performances: [Performance]) -> Money {
  claim if succeeds {
    result.units == performances.sum(performance => performance.fee.units)
  }

  var total: Money = 0
  for performance in performances {
    total = total.checked_add(performance.fee) else fail Problem.fees_too_large
  }

  total
}
