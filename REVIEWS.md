# Reviews

## 2027-01-08, at d48bbdb (after the minimum)
**No bug found.** Every answer that I saw follows SPEC.md, README.md and NOTES.md. The first item
below departs from the ticket, as NOTES.md says.

### For the owner to decide
Worst first. Each was run with the example table. Unless said otherwise, the song Farol is sung
alone, claims are for 100 and the record is empty.

1. **The minimum still makes small transfers, to people with both music and lyrics.** Carlos is
   composer and lyricist, the fee is 8.00 and the minimum 5.00. He's owed 6.00, which the ticket
   says is enough, but he's sent 3.00, and 3.00 is carried. With one such fee before each run, his
   transfers go 3.00, 9.00, 3.00, 9.00. With a fee of 13.00 and 5% of the lyrics, he's sent
   **0.24**, and 4.88 is carried. It's the same for a firm that's both `music_publisher` and
   `lyrics_publisher`. This is the open question in NOTES.md, which weighs it against sending
   everything and giving up rule 12. Carrying everything in these cases would keep that rule too.
2. **A new record made without the run's minimum loses what was carried.** Run
   example/runs/small.json with `--minimum 5`, and then with `--new-record` alone. The record says
   that Ana and Muñoz were each sent 3.75, so no later run owes it to them. README.md warns of this,
   but the program doesn't.
3. **Of two `--paid` options, the first is ignored without a word.** In example/runs/, march.json
   with `--paid paid-1.json --paid paid-0.json` says to pay 750.00, all of which paid-1.json has as
   sent. In the other order there's nothing to pay. Many commands take the last of a repeated
   option, but here someone who keeps a record for each year or country would pay twice.
4. **A name that looks the same can be paid twice.** Muñoz has 50% of the lyrics, the fee is
   1,000.00, and the record has his 187.50. If his claim is retyped with `n` and a combining tilde,
   he's sent 187.50 again, and a Muñoz who looks the same is listed as overpaid. Exact spelling was
   settled before there were payment runs, when it could only split a payout.
5. **With a minimum, a dispute among `publisher` claims can hold back a composer's money,** even if
   it's really over the lyrics. The fee is 12.00 and the minimum 5.00. Carlos is composer, and he
   and another firm each claim 50 as publisher, so he's sent 6.00. When a third firm claims 50, he's
   sent nothing, and his uncontested 4.50 as composer is carried. Rule 12 covers only `lyricist` and
   `lyrics_publisher`, so it holds here only if the song is marked as published separately.

### What I tried
- A model of my own in Python, on 1,000 random dossiers and tables with eight runs each. Each run
  read the last one's new record, while claims were added, withdrawn and renamed, fees were
  corrected and the minimum changed. Payouts, frozen totals, balances, transfers, the text's lists
  and the new record all agreed to the cent, and a repeated run never paid anything.
- About 120 odd inputs and command lines: minimums and fees at and past their limits, dates,
  repeated and misspelled fields, regions, and names with control characters or wide letters.
- Records that were empty, cut short, joined end to end, behind a link or led by a byte order mark,
  files in the wrong order, and output to a full disk. Each was read rightly or refused.
- The library from another project, with minimums on either side of what claimants are owed.
- Large input: 10,000 set lists of 20 songs, 20,000 dated claims on one share, 100,000 tied claims,
  100,000 accounts of one claimant, 50,000 nested medleys, and a dispute at 200,000 performances.
  The slowest was the first, whose second run read a record of 143 MB, in 3.4 s and 1.1 GB.

## 2027-01-08, at 20866bb (a second look, where the first didn't)
**No bug found.** The five cases above are still open.

### For the owner to decide
Worst first. Each follows README.md or NOTES.md, but could hurt someone. They use the example table
and the song Farol, sung alone unless said otherwise. March is in AR and June in ES, and each has a
fee of 1,000.00 unless said otherwise. Claims and entries are as lyricist.

1. **A claim of 0.0001% turns an overpayment into a second payment.** Beto claims 100 in AR and Zoe
   100 in ES, and Zoe was sent March's 375.00 by mistake. The run puts that right, by sending 375.00
   to Beto and nothing to Zoe. But if Zoe first files for 0.0001 in AR, her entry is contested, and
   the run sends **her** another 375.00. Once she withdraws that claim, Beto waits for 375.00 and
   the account is empty. Holding someone's transfer, up to their contested entries, would stop this.
2. **A contested entry is protected even beyond the share that's in dispute.** Ana was sent 375.00
   for March, whose fee is then corrected to 100.00. She claims 100 and Muñoz 50 in AR, and she and
   Beto claim 50 each in ES. Even if she wins, she earns only 225.00 in all. Yet she isn't listed as
   overpaid, and is sent 18.75 more, while Beto gets 18.75 and waits for 168.75.
3. **The new record is worked out afresh, so it can record money that was never sent.** This is
   wider than case 2 above. If June is added to example/runs/small.json, for 20.00, between the run
   and `--new-record`, June's 15.00 is recorded as sent, and no later run owes it. README.md does
   say "with the same files", but the transfers may take days, and nothing checks it.
4. **Starting a new season's files drops what's carried, without a word.** After small.json is run
   with `--minimum 5`, Ana and Muñoz each have 3.75 carried. A dossier of June alone, for 20.00, is
   refused with that record, since March isn't listed. With `[]` instead, each has 3.75 carried, and
   not 7.50 paid. README.md doesn't say that old performances have to stay while anything is owed.
5. **Rounding always favors the same people, which matters if fees are small.** Ana and Muñoz claim
   50 each. Over 1,000 performances at 1.00 she earns 190.00 and he 180.00. If their two claims then
   swap places in the dossier, she's overpaid by 10.00 and he waits. Over 10,000 at 0.01, the
   composer gets all 100.00, and the lyricist and publisher nothing. With 20 equally long songs at
   0.10, the last ten never earn. README.md says that rounding can add up, but not that it's
   one-sided.
6. **A claim that's entered twice takes a missing co-writer's half.** Ana's claim for 50, repeated
   under a new id, has her sent all 375.00, with no warning.
7. **A payment run doesn't mention frozen money,** unless an entry is contested. With Ana's 100 and
   Muñoz's 50 and an empty record, it says only that there's nothing to pay. Nor does it say when
   frozen money is gone. Add June for 100.00, limit those claims to AR, and record 375.00 for June
   to Beto, who claims 100 in ES. He's listed as overpaid, but nothing is overdrawn, though the
   account holds only 37.50 of the 375.00 that's frozen.

### What I tried
- 1,000 random dossiers with nested medleys, expiries and disputes. Shuffling the works,
  performances or record, or multiplying a set list's times by 10^16, changed no amount. Paying one
  performance at a time with changing minimums, and then with none, sent just the statement's
  payouts, and left the same entries as one run.
- About 100 odd pieces of JSON: exponents, quoted and overlong numbers, nulls, two cases in one
  region, escaped field names, half a surrogate pair, Latin-1, UTF-16 and deep nesting. Each was
  read rightly or refused. Names with quotes, NUL or emoji sorted by code point and survived a new
  record.
- Piping the program into itself, also after a failure or with `--json`, a reader that stalled for
  130 s, a record that took 100 s to arrive, and closed and non-blocking output. In 400 runs while
  the record was being replaced or rewritten, each read one whole version or refused an empty file.
- Other large shapes: 500 expiries on each of 1,000 songs, a publisher for each territory on 200
  songs, 20,000 different disputes on one share, 300 medleys that each use the two before, a set
  list of 500,000 segments, and 100 heirs at 10,000 performances. The slowest took 3.5 s.
