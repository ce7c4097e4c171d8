// The steps behind summary_harms.stet.

part of summary

spec fn Line.follows(self, dossier: Dossier) -> Bool {
  opaque
  share = @settled.share
  any night in dossier.performances {
    night.id == @performance
      and @settled.honors(standing(dossier.claims, share.work, share.role, night.occasion()))
      and follows_expiries(share, dossier.works, night.occasion())
  }
}

proof fn lines_follow_the_dossier(dossier: Dossier, society: Table, statement: Statement) {
  require distribute(dossier, society) returns made and identical(made, statement)

  claim every line in lines_in(statement.distributions) { line.follows(dossier) }

  prove every i, distribution in statement.distributions {
    every line in lines_for(distribution) { line.follows(dossier) }
  } by {
    prove line.performance == dossier.performances[i].id
  }
}

proof fn lines_have_the_totals(distributions: [Distribution]) {
  require distributions.all(part => part.is_balanced())

  spec lines = lines_in(distributions)
  claim receipts_in(lines).sum(receipt => receipt.payment.amount.units)
    == distributions.sum(part => part.totals.paid.units)
  claim lines.sum(line => line.settled.totals.frozen.units)
    == distributions.sum(part => part.totals.frozen.units)
  claim lines.sum(line => line.settled.totals.unclaimed.units)
    == distributions.sum(part => part.totals.unclaimed.units)

  sum_of_receipts(lines, receipt => receipt.payment.amount.units)
  sum_of_lines(distributions, settled => settled.totals.paid.units)
  sum_of_lines(distributions, settled => settled.totals.frozen.units)
  sum_of_lines(distributions, settled => settled.totals.unclaimed.units)
  prove every line in lines { line.settled.is_balanced() }
  prove every line in lines {
    receipts_for(line.settled).sum(receipt => receipt.payment.amount.units)
      == line.settled.totals.paid.units
  }

  prove receipts_in(lines).sum(receipt => receipt.payment.amount.units)
    == lines.sum(line => line.settled.totals.paid.units)
}

proof fn sum_of_receipts(lines: [Line], cents: fn(Receipt) -> Int) {
  claim receipts_in(lines).sum(cents) == lines.sum(line => receipts_for(line.settled).sum(cents))
}

proof fn sum_of_lines(distributions: [Distribution], cents: fn(Settlement) -> Int) {
  claim lines_in(distributions).sum(line => cents(line.settled))
    == distributions.sum(part => part.settlements.sum(cents))
}

proof fn payment_is_allowed(line: Line, payment: Payment, dossier: Dossier) {
  require line.follows(dossier) and line.settled.payments.has(payment)

  claim any filed in dossier.claims {
    filed.id == payment.claim_id
      and filed.claimant == payment.claimant
      and filed.percent == payment.percent
      and line.may_pay(filed, dossier)
  }
}

proof fn all_is_rightly_paid(filed: Claim, dossier: Dossier, lines: [Line]) {
  require dossier.claims.all_distinct(other => other.id) and dossier.claims.has(filed)
  require every line in lines { line.follows(dossier) }

  claim paid_on(receipts_in(lines), filed.claimant, filed.id)
    == rightly_paid_on(filed, dossier, lines)

  prove every line in lines {
    every payment in line.settled.payments {
      if payment.claim_id == filed.id { line.may_pay(filed, dossier) }
    }
  } by {
    payment_is_allowed(line, payment, dossier)
  }

  prove every line in lines {
    line.may_pay(filed, dossier)
      or paid_on(receipts_for(line.settled), filed.claimant, filed.id) == 0
  }

  sum_of_receipts(lines, receipt => if receipt.is_on(filed.claimant, filed.id) {
    receipt.payment.amount.units
  } else {
    0
  })
}

proof fn earning_was_earned(earning: Earning, claimant: Text, dossier: Dossier, lines: [Line]) {
  require dossier.claims.all_distinct(filed => filed.id)
  require every line in lines { line.follows(dossier) }
  require earning.adds_up(claimant, receipts_in(lines))

  claim earning.was_earned(claimant, dossier, lines)

  prove every filed in dossier.claims {
    paid_on(receipts_in(lines), filed.claimant, filed.id) == rightly_paid_on(filed, dossier, lines)
  } by {
    all_is_rightly_paid(filed, dossier, lines)
  }

  prove every line in lines {
    every receipt in receipts_for(line.settled) { receipt.is_filed_in(dossier) }
  } by {
    payment_is_allowed(line, receipt.payment, dossier)
  }
}

spec fn Receipt.is_filed_in(self, dossier: Dossier) -> Bool {
  any filed in dossier.claims {
    @is_on(filed.claimant, filed.id)
      and (filed.work, filed.role, filed.percent) == (@share.work, @share.role, @payment.percent)
  }
}

proof fn dispute_is_real(dispute: Dispute, id: Text, dossier: Dossier, lines: [Line]) {
  require dossier.claims.all_distinct(filed => filed.id)
  require every line in lines { line.follows(dossier) }
  require dispute.adds_up(lines) and dispute.performances.has(id)

  claim dispute.is_real_at(id, dossier)

  prove every line in lines {
    are_filed_on(line.settled.colliding, line.settled.share.work, line.settled.share.role, dossier)
  }

  prove every line in lines {
    if line.is_collision_of(ids_of(dispute.claims)) {
      dispute.is_real_at(line.performance, dossier)
    }
  } by {
    collision_is_real(dispute, line, dossier)
  }
}

spec fn are_filed_on(claims: [Claim], work: Text, role: Role, dossier: Dossier) -> Bool {
  every filed in claims {
    dossier.claims.has(filed) and filed.work == work and filed.role == role
  }
}

// No two claims have the same id, so a collision with a dispute's ids has that dispute's claims.
proof fn collision_is_real(dispute: Dispute, line: Line, dossier: Dossier) {
  require dossier.claims.all_distinct(filed => filed.id)
  require are_filed_on(dispute.claims, dispute.work, dispute.role, dossier)
  require line.follows(dossier) and line.is_collision_of(ids_of(dispute.claims))

  claim dispute.is_real_at(line.performance, dossier)

  spec colliding = line.settled.colliding
  prove every at, filed in colliding { filed == dispute.claims[at] }
}
