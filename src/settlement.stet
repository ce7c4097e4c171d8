// Decides whether one share is paid, frozen or unclaimed.

import ./amounts { Money, Percent, Totals, divide, is_in_proportion, whole }
import ./claims { Claim, Role }

// What one role earned from one work at one performance.
pub data Share { work: Text, role: Role, amount: Money, is_expired: Bool }

pub data Payment { claim_id: Text, claimant: Text, percent: Percent, amount: Money }

pub data Settlement {
  share: Share,
  totals: Totals,
  payments: List<Payment> = [],
  colliding: List<Claim> = [],
}

pub spec fn is_overclaimed(claims: [Claim]) -> Bool {
  claims.sum(filed => filed.percent.units) > whole.units
}

pub spec fn Payment.is_due_on(self, filed: Claim, share: Share) -> Bool {
  @claim_id == filed.id
    and @claimant == filed.claimant
    and @percent == filed.percent
    and is_in_proportion(@amount.units, share.amount.units, filed.percent.units, whole.units)
}

// The totals add up to the share, and the payments to what's called paid.
pub spec fn Settlement.is_balanced(self) -> Bool {
  @totals.cents() == @share.amount.units
    and @totals.paid.units == @payments.sum(payment => payment.amount.units)
}

// What has to become of a share, given the claims that are in force on it.
pub spec fn Settlement.honors(self, claims: [Claim]) -> Bool {
  if @share.is_expired {
    @totals == Totals { unclaimed: @share.amount }
      and @payments.is_empty()
      and @colliding.is_empty()
  } else if is_overclaimed(claims) {
    @totals == Totals { frozen: @share.amount } and @payments.is_empty() and @colliding == claims
  } else {
    @totals.frozen == 0
      and @colliding.is_empty()
      and @payments.size == claims.size
      and every i, payment in @payments { payment.is_due_on(claims[i], @share) }
  }
}

// `claims` are those in force on the share.
pub fn settle(share: Share, claims: [Claim]) -> Settlement {
  claim result.share == share
  claim result.is_balanced()
  claim result.honors(claims)

  // Nobody owns an expired right, so there's nothing to dispute either.
  if share.is_expired {
    return Settlement { share, totals: Totals { unclaimed: share.amount } }
  }

  claimed = claims.sum(filed => filed.percent.units)
  if claimed > whole.units {
    return Settlement { share, totals: Totals { frozen: share.amount }, colliding: claims }
  }

  // The last part is the one that nobody claims.
  parts = divide(share.amount, claims.map(filed => filed.percent.units) + [whole.units - claimed])
  unclaimed = parts[claims.size]
  Settlement {
    share,
    totals: Totals { paid: share.amount - unclaimed, unclaimed },
    payments: List.filled_by(claims.size, i => payment_on(claims[i], parts[i])),
  }
}

fn payment_on(filed: Claim, amount: Money) -> Payment {
  Payment { claim_id: filed.id, claimant: filed.claimant, percent: filed.percent, amount }
}
