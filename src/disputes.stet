// Which claims collide, where they did, and what's frozen for it.

part of summary

// A set of claims that collide, and the performances at which exactly that set did.
pub data Dispute {
  work: Text,
  role: Role,
  claims: List<Claim>,
  frozen: Money = 0,
  performances: List<Text> = [],
}

spec fn ids_of(claims: [Claim]) -> [Text] { claims.map(filed => filed.id) }

spec fn Line.is_collision_of(self, ids: [Text]) -> Bool {
  not @settled.colliding.is_empty() and ids_of(@settled.colliding) == ids
}

spec fn frozen_by(lines: [Line], ids: [Text]) -> Int {
  lines.sum(line => if line.is_collision_of(ids) { line.settled.totals.frozen.units } else { 0 })
}

spec fn frozen_by_any(lines: [Line]) -> Int {
  lines.sum(line => if line.settled.colliding.is_empty() {
    0
  } else {
    line.settled.totals.frozen.units
  })
}

spec fn Dispute.adds_up(self, lines: [Line]) -> Bool {
  opaque
  ids = ids_of(@claims)
  not @claims.is_empty()
    and @frozen.units == frozen_by(lines, ids)
    and are_where_they_collide(@performances, ids, lines)
    and any line in lines {
      line.settled.colliding == @claims
        and line.settled.share.work == @work
        and line.settled.share.role == @role
    }
}

spec fn are_where_they_collide(performances: [Text], ids: [Text], lines: [Line]) -> Bool {
  has_all = every line in lines {
    if line.is_collision_of(ids) { performances.has(line.performance) }
  }

  has_all and every performance in performances {
    any line in lines {
      line.performance == performance and line.is_collision_of(ids)
    }
  }
}

// Each set of colliding claims has one dispute, with exactly what they froze and where.
pub spec fn disputes_add_up(disputes: [Dispute], lines: [Line]) -> Bool {
  disputes.all_distinct(dispute => ids_of(dispute.claims))
    and disputes.sum(dispute => dispute.frozen.units) == frozen_by_any(lines)
    and (every dispute in disputes { dispute.adds_up(lines) })
    and every line in lines {
      line.settled.colliding.is_empty()
        or any dispute in disputes { line.is_collision_of(ids_of(dispute.claims)) }
    }
}

// The disputes in the lines that have been added.
type Docket {
  by_claim_ids: Map<List<Text>, Dispute> = Map(),
  added: ProofOnly<List<Line>> = proof_only([]),
}
  claim every line in @added {
    line.settled.colliding.is_empty() or @by_claim_ids.has(ids_of(line.settled.colliding))
  }
  claim every ids, dispute in @by_claim_ids {
    ids == ids_of(dispute.claims) and dispute.adds_up(@added)
  }
  claim @by_claim_ids.values().sum(dispute => dispute.frozen.units) == frozen_by_any(@added)

fn disputes_in(statement: Statement) -> List<Dispute> {
  claim disputes_add_up(result, lines_in(statement.distributions))

  var docket = Docket {}
  spec var done: List<Line> = []
  each_settlement(statement, (performance, settled) => {
    invariant docket.added == done

    docket.add(performance, settled)
    spec done = done + [Line { performance, settled }]
  })

  prove done == lines_in(statement.distributions)
  docket.disputes()
}

fn Docket.add(edit self, performance: Text, settled: Settlement) {
  spec line = Line { performance, settled }
  claim @added == old @added + [line]

  prove every key, other in @by_claim_ids {
    if not line.is_collision_of(key) { other.adds_up(@added + [line]) }
  } by {
    others_leave_a_dispute(other, @added, line)
  }

  if not settled.colliding.is_empty() {
    ids = settled.colliding.map(filed => filed.id)
    prove if not @by_claim_ids.has(ids) {
      every earlier in @added { not earlier.is_collision_of(ids) }
    }

    edit dispute = @by_claim_ids.get_or_insert_by(ids, () => Dispute.over(settled))
    dispute.add(performance, settled, @added)
  }

  @added = proof_only(@added + [line])
}

fn Docket.disputes(self) -> List<Dispute> {
  claim disputes_add_up(result, @added)

  @by_claim_ids.values().sorted_by(dispute => -dispute.frozen.units)
}

fn Dispute.over(settled: Settlement) -> Dispute {
  Dispute { work: settled.share.work, role: settled.share.role, claims: settled.colliding }
}

fn Dispute.add(edit self, performance: Text, settled: Settlement, earlier: ProofOnly<List<Line>>) {
  spec line = Line { performance, settled }
  proved require line.is_collision_of(ids_of(@claims))
  proved require @adds_up(earlier)
    or (self == Dispute.over(settled)
      and every other in earlier { not other.is_collision_of(ids_of(@claims)) })

  claim @adds_up(earlier + [line])
  claim @claims == old @claims and @frozen.units == old @frozen.units + settled.totals.frozen.units

  @frozen += settled.totals.frozen

  // A song that's played both with and without its lyrics is settled twice in one performance.
  if @performances.last() != performance { @performances.push(performance) }
}

proof fn others_leave_a_dispute(dispute: Dispute, lines: [Line], other: Line) {
  require dispute.adds_up(lines) and not other.is_collision_of(ids_of(dispute.claims))

  claim dispute.adds_up(lines + [other])
}
