// Divides performance royalties, and names the claims that collide. Other projects import this
// module, and can't see those in src/, which explain each of these names.

pub module

import ./src/accounts
import ./src/allocation
import ./src/amounts
import ./src/claims
import ./src/names
import ./src/payment_run
import ./src/places
import ./src/problems
import ./src/record
import ./src/royalties
import ./src/settlement
import ./src/sharing
import ./src/summary
import ./src/works

pub type Name = names.Name
pub type Money = amounts.Money
pub type Percent = amounts.Percent
pub type Territory = places.Territory
pub type Region = places.Region
pub type Occasion = places.Occasion

// What's in a dossier.
pub type Dossier = royalties.Dossier
pub type Work = works.Work
pub type Kind = works.Kind
pub type Segment = works.Segment
pub type Segments = works.Segments
pub type Seconds = works.Seconds
pub type Expiry = works.Expiry
pub type Right = works.Right
pub type Claim = claims.Claim
pub type Role = claims.Role
pub type Performance = allocation.Performance

// The society's table.
pub type Table = sharing.Table
pub type Row = sharing.Row
pub type Situation = sharing.Situation
pub type Form = sharing.Form

// A record of what has been sent is a list of these.
pub type Entry = record.Entry

// What comes back.
pub type Statement = royalties.Statement
pub type Distribution = royalties.Distribution
pub type Totals = amounts.Totals
pub type Settlement = settlement.Settlement
pub type Share = settlement.Share
pub type Payment = settlement.Payment
pub type Summary = summary.Summary
pub type Payout = summary.Payout
pub type Earning = summary.Earning
pub type Dispute = summary.Dispute
pub type Unclaimed = summary.Unclaimed
pub type PaymentRun = payment_run.PaymentRun
pub type Transfer = payment_run.Transfer
pub type Balance = accounts.Balance
pub type Overdraft = payment_run.Overdraft
pub type Problem = problems.Problem
pub type Mention = problems.Mention

// Says what became of each fee, share by share.
pub fn distribute(dossier: Dossier, society: Table) -> Statement fails Problem {
  royalties.distribute(dossier, society)
}

// Adds a statement up into payouts, disputes and unclaimed shares.
pub fn summarize(statement: Statement) -> Summary { summary.summarize(statement) }

// Says what to pay now, given the record of what has been sent, and what that record will then be.
// A claimant who's owed less than `minimum` gets no transfer, and their money is carried forward.
pub fn plan_payments(
  dossier: Dossier,
  society: Table,
  sent: [Entry],
  minimum: Money = 0,
) -> PaymentRun fails Problem {
  payment_run.plan_payments(dossier, society, sent, minimum)
}
