// What each claimant is paid, and on which claims.

part of summary

// What one claim earned.
pub data Earning { claim_id: Text, work: Text, role: Role, percent: Percent, amount: Money = 0 }

pub data Payout { claimant: Text, amount: Money, earnings: List<Earning> }

pub spec data Receipt { share: Share, payment: Payment }

spec fn receipts_for(settled: Settlement) -> [Receipt] {
  settled.payments.map(payment => Receipt { share: settled.share, payment })
}

pub spec fn receipts_in(lines: [Line]) -> [Receipt] {
  lines.flat_map(line => receipts_for(line.settled))
}

spec fn paid_to(receipts: [Receipt], claimant: Text) -> Int {
  receipts.sum(receipt => if receipt.payment.claimant == claimant {
    receipt.payment.amount.units
  } else {
    0
  })
}

spec fn Receipt.is_on(self, claimant: Text, claim_id: Text) -> Bool {
  @payment.claimant == claimant and @payment.claim_id == claim_id
}

spec fn paid_on(receipts: [Receipt], claimant: Text, claim_id: Text) -> Int {
  receipts.sum(receipt => if receipt.is_on(claimant, claim_id) {
    receipt.payment.amount.units
  } else {
    0
  })
}

spec fn Earning.adds_up(self, claimant: Text, receipts: [Receipt]) -> Bool {
  @amount.units == paid_on(receipts, claimant, @claim_id) and any receipt in receipts {
    receipt.is_on(claimant, @claim_id)
      and receipt.share.work == @work
      and receipt.share.role == @role
      and receipt.payment.percent == @percent
  }
}

spec fn itemizes(earnings: [Earning], claimant: Text, receipts: [Receipt]) -> Bool {
  earnings.all_distinct(earning => earning.claim_id)
    and earnings.sum(earning => earning.amount.units) == paid_to(receipts, claimant)
    and every earning in earnings { earning.adds_up(claimant, receipts) }
}

spec fn Payout.adds_up(self, receipts: [Receipt]) -> Bool {
  @amount.units == paid_to(receipts, @claimant) and itemizes(@earnings, @claimant, receipts)
}

// Each claimant has one payout, which is exactly their own payments, claim by claim.
pub spec fn payouts_add_up(payouts: [Payout], receipts: [Receipt]) -> Bool {
  payouts.all_distinct(payout => payout.claimant)
    and payouts.sum(payout => payout.amount.units)
      == receipts.sum(receipt => receipt.payment.amount.units)
    and (every payout in payouts { payout.adds_up(receipts) })
    and every receipt in receipts {
      any payout in payouts { payout.claimant == receipt.payment.claimant }
    }
}

// One claimant's earnings, by their claims' ids.
type Payslip = Map<Text, Earning>

// Running totals of the payments that have been added.
type Payroll {
  by_claimant: Map<Text, Payslip> = Map(),
  added: ProofOnly<List<Receipt>> = proof_only([]),
}
  claim every receipt in @added { @by_claimant.has(receipt.payment.claimant) }
  claim every claimant, slip in @by_claimant { is_payslip_for(slip, claimant, @added) }
  claim @by_claimant.values().sum(slip => cents_on(slip))
    == @added.sum(receipt => receipt.payment.amount.units)

spec fn cents_on(slip: Payslip) -> Int { slip.values().sum(earning => earning.amount.units) }

spec fn is_payslip_for(slip: Payslip, claimant: Text, receipts: [Receipt]) -> Bool {
  opaque
  cents_on(slip) == paid_to(receipts, claimant)
    and (every id, earning in slip {
      earning.claim_id == id and earning.adds_up(claimant, receipts)
    })
    and every receipt in receipts {
      if receipt.payment.claimant == claimant { slip.has(receipt.payment.claim_id) }
    }
}

fn payouts_in(statement: Statement) -> List<Payout> {
  claim payouts_add_up(result, receipts_in(lines_in(statement.distributions)))

  var payroll = Payroll {}
  spec var done: List<Line> = []
  each_settlement(statement, (performance, settled) => {
    invariant payroll.added == receipts_in(done)

    payroll.add_all(settled)
    spec done = done + [Line { performance, settled }]
  })

  payroll.payouts()
}

fn Payroll.add_all(edit self, settled: Settlement) {
  claim @added == old @added + receipts_for(settled)

  for payment in settled.payments { @add(settled.share, payment) }
}

fn Payroll.add(edit self, share: Share, payment: Payment) {
  spec receipt = Receipt { share, payment }
  claim @added == old @added + [receipt]

  prove every claimant, slip in @by_claimant {
    if claimant != payment.claimant { is_payslip_for(slip, claimant, @added + [receipt]) }
  }

  add_to_payslip(edit @by_claimant.get_or_insert(payment.claimant, Map()), share, payment, @added)
  @added = proof_only(@added + [receipt])
}

fn add_to_payslip(
  edit slip: Payslip,
  share: Share,
  payment: Payment,
  earlier: ProofOnly<List<Receipt>>,
) {
  proved require is_payslip_for(slip, payment.claimant, earlier)

  claim is_payslip_for(slip, payment.claimant, earlier + [Receipt { share, payment }])
  claim cents_on(slip) == cents_on(old slip) + payment.amount.units

  prove if not slip.has(payment.claim_id) {
    paid_on(earlier, payment.claimant, payment.claim_id) == 0
  }

  edit earning = slip.get_or_insert_by(payment.claim_id, () => Earning {
    claim_id: payment.claim_id,
    work: share.work,
    role: share.role,
    percent: payment.percent,
  })

  earning.amount += payment.amount
}

fn Payroll.payouts(self) -> List<Payout> {
  claim payouts_add_up(result, @added)

  payouts = @by_claimant.map((claimant, slip) => payout_of(claimant, slip, @added))
  prove payouts_add_up(payouts, @added)
  payouts.sorted_by(payout => -payout.amount.units)
}

fn payout_of(claimant: Text, slip: Payslip, receipts: ProofOnly<List<Receipt>>) -> Payout {
  claim result.claimant == claimant and result.amount.units == cents_on(slip)
  claim if is_payslip_for(slip, claimant, receipts) { result.adds_up(receipts) }

  earnings = slip.values().sorted_by(earning => -earning.amount.units)
  Payout { claimant, amount: earnings.sum(earning => earning.amount), earnings }
}
