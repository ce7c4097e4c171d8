// The harms that must never happen. Where one requires something of a distribution, `distribute`
// claims that of every distribution that it returns.

part of royalties

pub proof fn no_claim_earns_outside_its_terms(
  distribution: Distribution,
  claims: [Claim],
  performance: Performance,
) {
  require distribution.honors(claims, performance)

  claim every settled in distribution.settlements {
    every payment in settled.payments {
      any filed in claims {
        filed.id == payment.claim_id
          and filed.claimant == payment.claimant
          and filed.work == settled.share.work
          and filed.role == settled.share.role
          and is_within_terms(filed, performance.occasion())
      }
    }
  }
}

pub proof fn nobody_is_paid_for_an_expired_right(
  distribution: Distribution,
  dossier: Dossier,
  performance: Performance,
) {
  require dossier.works.all_distinct(work => work.id)
  require distribution.honors(dossier.claims, performance)
  require distribution.heeds_expiries(dossier.works, performance)

  claim every settled in distribution.settlements {
    every work in dossier.works {
      if work.id == settled.share.work and not settled.payments.is_empty() {
        work.protects_role(settled.share.role, performance.occasion())
      }
    }
  }
}

// A claim in force on a share of a protected right is either paid, or named as colliding.
pub proof fn no_protected_claim_is_ignored(
  distribution: Distribution,
  dossier: Dossier,
  performance: Performance,
  filed: Claim,
) {
  require distribution.honors(dossier.claims, performance)
  require distribution.heeds_expiries(dossier.works, performance)
  require dossier.claims.has(filed) and is_within_terms(filed, performance.occasion())
  require every work in dossier.works {
    if work.id == filed.work { work.protects_role(filed.role, performance.occasion()) }
  }

  claim every settled in distribution.settlements {
    if settled.share.work == filed.work and settled.share.role == filed.role {
      settled.colliding.has(filed) or settled.payments.any(payment => payment.claim_id == filed.id)
    }
  }
}

// `ids` may be just the works that were played and their sources, so no other work has a share.
pub proof fn no_unplayed_work_earns(
  distribution: Distribution,
  dossier: Dossier,
  society: Table,
  performance: Performance,
  ids: [Text],
) {
  require Catalog.new(dossier.works) returns catalog
    and follows_time_and_table(distribution.shares(), performance, catalog, society.rows)
  require covers_set_list(ids, performance, dossier.works)

  claim every share in distribution.shares() { ids.has(share.work) }

  if Catalog.new(dossier.works) returns catalog {
    trail_stays_within(ids, distribution.shares(), performance, catalog, society.rows)
  }
}

// Each share is the same size whatever is claimed, so no money can be moved into a dispute.
pub proof fn claims_never_change_a_share(dossier: Dossier, other: Dossier, society: Table) {
  require dossier.works == other.works and dossier.performances == other.performances

  claim if distribute(dossier, society) returns first
      and distribute(other, society) returns second {
    every i in 0..dossier.performances.size {
      first.distributions[i].shares() == second.distributions[i].shares()
    }
  }
}

// The rest of this file is the rule that lyrics never touch other roles. For payment runs, it goes
// on in run_harms.stet.

pub spec fn is_for_lyrics(role: Role) -> Bool { role is :lyricist | :lyrics_publisher }

spec fn without_lyrics(claims: [Claim]) -> [Claim] {
  claims.filter(filed => not is_for_lyrics(filed.role))
}

// The dossiers are the same, but for claims on lyrics that were filed, changed or withdrawn.
pub spec fn differ_only_in_lyrics(dossier: Dossier, other: Dossier) -> Bool {
  dossier.works == other.works
    and dossier.performances == other.performances
    and without_lyrics(dossier.claims) == without_lyrics(other.claims)
}

// Each share that isn't for lyrics has the same position and the same fate in the other.
pub spec fn Distribution.settles_other_roles_like(self, other: Distribution) -> Bool {
  every at, settled in @settlements {
    if not is_for_lyrics(settled.share.role) { other.settlements.get(at) == settled }
  }
}

// Music is frozen only if it would still be overclaimed with every claim on lyrics withdrawn.
pub proof fn lyrics_never_freeze_music(
  distribution: Distribution,
  claims: [Claim],
  performance: Performance,
) {
  require distribution.honors(claims, performance)

  spec others = without_lyrics(claims)
  claim every settled in distribution.settlements {
    if settled.share.role is :composer | :music_publisher and settled.totals.frozen > 0 {
      is_overclaimed(
        standing(others, settled.share.work, settled.share.role, performance.occasion())
      )
    }
  }
}

// Claims on lyrics don't move a cent of any other role's money.
pub proof fn lyrics_never_touch_another_share(dossier: Dossier, other: Dossier, society: Table) {
  require differ_only_in_lyrics(dossier, other)

  claim if distribute(dossier, society) returns first
      and distribute(other, society) returns second {
    every i in 0..dossier.performances.size {
      first.distributions[i].settles_other_roles_like(second.distributions[i])
    }
  }

  claims_never_change_a_share(dossier, other, society)
  if distribute(dossier, society) returns first and distribute(other, society) returns second {
    prove every i, performance in dossier.performances {
      first.distributions[i].settles_other_roles_like(second.distributions[i])
    } by {
      settled_alike(dossier, other, performance, first.distributions[i], second.distributions[i])
    }
  }
}
