// The harms that must never happen. Where one requires something of a distribution, `distribute`
// claims that of every distribution that it returns.

part of royalties

pub proof fn no_claim_earns_outside_its_terms(
  distribution: Distribution,
  claims: [Claim],
  performance: Performance,
) {
  require distribution.honors(claims, performance)

  claim every settled in distribution.settlements {
    every payment in settled.payments {
      any filed in claims {
        filed.id == payment.claim_id
          and filed.claimant == payment.claimant
          and filed.work == settled.share.work
          and filed.role == settled.share.role
          and is_within_terms(filed, performance.occasion())
      }
    }
  }
}

pub spec fn is_for_lyrics(role: Role) -> Bool { role is :lyricist | :lyrics_publisher }

// Music is frozen only if it would still be overclaimed with every claim on lyrics withdrawn.
pub proof fn lyrics_never_freeze_music(
  distribution: Distribution,
  claims: [Claim],
  performance: Performance,
) {
  require distribution.honors(claims, performance)

  spec others = claims.filter(filed => not is_for_lyrics(filed.role))
  claim every settled in distribution.settlements {
    if settled.share.role is :composer | :music_publisher and settled.totals.frozen > 0 {
      is_overclaimed(
        standing(others, settled.share.work, settled.share.role, performance.occasion())
      )
    }
  }
}

pub proof fn nobody_is_paid_for_an_expired_right(
  distribution: Distribution,
  dossier: Dossier,
  performance: Performance,
) {
  require dossier.works.all_distinct(work => work.id)
  require distribution.honors(dossier.claims, performance)
  require distribution.heeds_expiries(dossier.works, performance)

  claim every settled in distribution.settlements {
    every work in dossier.works {
      if work.id == settled.share.work and not settled.payments.is_empty() {
        work.protects_role(settled.share.role, performance.occasion())
      }
    }
  }
}

// A claim in force on a share of a protected right is either paid, or named as colliding.
pub proof fn no_protected_claim_is_ignored(
  distribution: Distribution,
  dossier: Dossier,
  performance: Performance,
  filed: Claim,
) {
  require distribution.honors(dossier.claims, performance)
  require distribution.heeds_expiries(dossier.works, performance)
  require dossier.claims.has(filed) and is_within_terms(filed, performance.occasion())
  require every work in dossier.works {
    if work.id == filed.work { work.protects_role(filed.role, performance.occasion()) }
  }

  claim every settled in distribution.settlements {
    if settled.share.work == filed.work and settled.share.role == filed.role {
      settled.colliding.has(filed) or settled.payments.any(payment => payment.claim_id == filed.id)
    }
  }
}

// `ids` may be just the works that were played and their sources, so no other work has a share.
pub proof fn no_unplayed_work_earns(
  distribution: Distribution,
  dossier: Dossier,
  society: Table,
  performance: Performance,
  ids: [Text],
) {
  require Catalog.new(dossier.works) returns catalog
    and follows_time_and_table(distribution.shares(), performance, catalog, society.rows)
  require covers_set_list(ids, performance, dossier.works)

  claim every share in distribution.shares() { ids.has(share.work) }

  if Catalog.new(dossier.works) returns catalog {
    trail_stays_within(ids, distribution.shares(), performance, catalog, society.rows)
  }
}

// Each share is the same size whatever is claimed, so no money can be moved into a dispute.
pub proof fn claims_never_change_a_share(dossier: Dossier, other: Dossier, society: Table) {
  require dossier.works == other.works and dossier.performances == other.performances

  claim if distribute(dossier, society) returns first
      and distribute(other, society) returns second {
    every i in 0..dossier.performances.size {
      first.distributions[i].shares() == second.distributions[i].shares()
    }
  }
}

// Filing, changing or withdrawing claims on lyrics doesn't move a cent of any other role's money.
pub proof fn lyrics_never_touch_another_share(dossier: Dossier, other: Dossier, society: Table) {
  require dossier.works == other.works and dossier.performances == other.performances
  require dossier.claims.filter(filed => not is_for_lyrics(filed.role))
    == other.claims.filter(filed => not is_for_lyrics(filed.role))

  claim if distribute(dossier, society) returns first
      and distribute(other, society) returns second {
    every i in 0..dossier.performances.size {
      every at, settled in first.distributions[i].settlements {
        if not is_for_lyrics(settled.share.role) {
          second.distributions[i].settlements.get(at) == settled
        }
      }
    }
  }

  claims_never_change_a_share(dossier, other, society)
  if distribute(dossier, society) returns first and distribute(other, society) returns second {
    prove every i, performance in dossier.performances {
      every at, settled in first.distributions[i].settlements {
        if not is_for_lyrics(settled.share.role) {
          second.distributions[i].settlements.get(at) == settled
        }
      }
    } by {
      settled_alike(
        first.distributions[i],
        second.distributions[i],
        dossier.claims,
        other.claims,
        performance,
      )
    }
  }
}

proof fn settled_alike(
  first: Distribution,
  second: Distribution,
  claims: [Claim],
  others: [Claim],
  performance: Performance,
) {
  require first.shares() == second.shares()
  require claims.filter(filed => not is_for_lyrics(filed.role))
    == others.filter(filed => not is_for_lyrics(filed.role))
  require first.is_settled_by(claims, performance) and second.is_settled_by(others, performance)

  claim every at, settled in first.settlements {
    if not is_for_lyrics(settled.share.role) { second.settlements.get(at) == settled }
  } by {
    // Both settle the same share.
    prove first.shares()[at] == second.shares()[at]
    standing_without_lyrics(claims, settled.share, performance.occasion())

    // The same claims are in force on it in both.
    standing_without_lyrics(others, settled.share, performance.occasion())
  }
}

proof fn standing_without_lyrics(claims: [Claim], share: Share, occasion: Occasion) {
  require not is_for_lyrics(share.role)

  spec others = claims.filter(filed => not is_for_lyrics(filed.role))
  claim standing(claims, share.work, share.role, occasion)
    == standing(others, share.work, share.role, occasion)
}
