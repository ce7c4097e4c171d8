// What's left over from each share, and why.

part of summary

pub data Unclaimed { work: Text, role: Role, is_expired: Bool, amount: Money }

// A work, a role, and whether its right had expired.
type Heading = (Text, Role, Bool)

spec fn Unclaimed.heading(self) -> Heading { (@work, @role, @is_expired) }

spec fn Line.heading(self) -> Heading {
  (@settled.share.work, @settled.share.role, @settled.share.is_expired)
}

spec fn left_under(lines: [Line], heading: Heading) -> Int {
  lines.sum(line => if line.heading() == heading { line.settled.totals.unclaimed.units } else { 0 })
}

// All that's unclaimed is listed once, under its own work, role and reason.
pub spec fn unclaimed_adds_up(entries: [Unclaimed], lines: [Line]) -> Bool {
  entries.all_distinct(entry => entry.heading())
    and entries.sum(entry => entry.amount.units)
      == lines.sum(line => line.settled.totals.unclaimed.units)
    and every entry in entries { entry.amount.units == left_under(lines, entry.heading()) }
}

// Running totals of what's unclaimed in the lines that have been added.
type Leftovers {
  by_heading: Map<Heading, Money> = Map(),
  added: ProofOnly<List<Line>> = proof_only([]),
}
  claim every line in @added {
    line.settled.totals.unclaimed == 0 or @by_heading.has(line.heading())
  }
  claim every heading, amount in @by_heading { amount.units == left_under(@added, heading) }
  claim @by_heading.values().sum(amount => amount.units)
    == @added.sum(line => line.settled.totals.unclaimed.units)

fn unclaimed_in(statement: Statement) -> List<Unclaimed> {
  claim unclaimed_adds_up(result, lines_in(statement.distributions))

  var leftovers = Leftovers {}
  spec var done: List<Line> = []
  each_settlement(statement, (performance, settled) => {
    invariant leftovers.added == done

    leftovers.add(performance, settled)
    spec done = done + [Line { performance, settled }]
  })

  prove done == lines_in(statement.distributions)
  leftovers.entries()
}

fn Leftovers.add(edit self, performance: Text, settled: Settlement) {
  spec line = Line { performance, settled }
  claim @added == old @added + [line]

  if settled.totals.unclaimed > 0 {
    share = settled.share
    prove if not @by_heading.has(line.heading()) { left_under(@added, line.heading()) == 0 }
    edit amount = @by_heading.get_or_insert((share.work, share.role, share.is_expired), 0)
    amount += settled.totals.unclaimed
  }

  @added = proof_only(@added + [line])
}

fn Leftovers.entries(self) -> List<Unclaimed> {
  claim unclaimed_adds_up(result, @added)

  entries = @by_heading.map(((work, role, is_expired), amount) => Unclaimed {
    work,
    role,
    is_expired,
    amount,
  })

  entries.sorted_by(entry => -entry.amount.units)
}
