// Writes out a payment run, and the record that follows from it.

part of report

data RunDocument is Json { transfers: List<Transfer>, balances: List<Balance>, overdrawn: Money }

pub fn run_as_json(take run: PaymentRun) -> Text {
  PaymentRun { transfers, balances, overdrawn, .. } = take run
  json.pretty(json.encode(RunDocument { transfers, balances, overdrawn })) + "\n"
}

pub fn record_as_json(record: List<Entry>) -> Text { json.pretty(json.encode(record)) + "\n" }

pub fn run_as_text(run: PaymentRun) -> Text {
  sections: List<Text> = [
    "To pay now  {money_text(run.transfers.sum(transfer => transfer.amount))}\n",
    transfers_section(run),
    figure_section("Waiting", run.balances, balance => balance.waiting),
    figure_section("Overpaid", run.balances, balance => balance.overpaid),
    figure_section("Contested", run.balances, balance => balance.contested),
    overdrawn_section(run.overdrafts),
    figure_section("Carried forward", run.balances, balance => balance.carried),
  ]

  sections.filter(section => not section.is_empty()).join("\n")
}

fn transfers_section(run: PaymentRun) -> Text {
  if run.transfers.is_empty() { return "There's nothing to pay.\n" }
  paying = run.balances.filter(balance => balance.pay > 0).group_by(balance => balance.claimant)
  var rows = List<List<Text>>()
  for transfer in run.transfers {
    rows.push(["  {transfer.claimant}", "", "", money_text(transfer.amount)])
    for balance in paying[transfer.claimant] {
      rows.push(["    {balance.work}", balance.role.in_words, money_text(balance.pay)])
    }
  }

  "Transfers\n" + format_table(rows, [:left, :left, :right, :right])
}

// Lists one figure of each balance where it isn't 0. The text is empty if there are none.
fn figure_section(heading: Str, balances: [Balance], figure: fn(Balance) -> Money) -> Text {
  var rows = List<List<Text>>()
  for balance in balances {
    amount = figure(balance)
    if amount > 0 {
      rows.push(["  {balance.claimant}", balance.work, balance.role.in_words, money_text(amount)])
    }
  }

  if rows.is_empty() { return "" }
  "{heading}\n" + format_table(rows, [:left, :left, :left, :right])
}

fn overdrawn_section(overdrafts: [Overdraft]) -> Text {
  if overdrafts.is_empty() { return "" }
  var rows = List<List<Text>>()
  for overdraft in overdrafts {
    rows.push(["  {overdraft.work}", overdraft.role.in_words, money_text(overdraft.amount)])
  }

  "Overdrawn\n" + format_table(rows, [:left, :left, :right])
}
