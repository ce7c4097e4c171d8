# Reviews

## 2027-01-08, at d48bbdb (after the minimum)
**No bug found.** Every answer that I saw follows SPEC.md, README.md and NOTES.md. The first item
below departs from the ticket, as NOTES.md says.

### For the owner to decide
Worst first. Each was run with the example table. Unless said otherwise, the song Farol is sung
alone, claims are for 100 and the record is empty.

1. **The minimum still makes small transfers, to people with both music and lyrics.** Carlos is
   composer and lyricist, the fee is 8.00 and the minimum 5.00. He's owed 6.00, which the ticket
   says is enough, but he's sent 3.00, and 3.00 is carried. With one such fee before each run, his
   transfers go 3.00, 9.00, 3.00, 9.00. With a fee of 13.00 and 5% of the lyrics, he's sent
   **0.24**, and 4.88 is carried. It's the same for a firm that's both `music_publisher` and
   `lyrics_publisher`. This is the open question in NOTES.md, which weighs it against sending
   everything and giving up rule 12. Carrying everything in these cases would keep that rule too.
2. **A new record made without the run's minimum loses what was carried.** Run
   example/runs/small.json with `--minimum 5`, and then with `--new-record` alone. The record says
   that Ana and Muñoz were each sent 3.75, so no later run owes it to them. README.md warns of this,
   but the program doesn't.
3. **Of two `--paid` options, the first is ignored without a word.** In example/runs/, march.json
   with `--paid paid-1.json --paid paid-0.json` says to pay 750.00, all of which paid-1.json has as
   sent. In the other order there's nothing to pay. Many commands take the last of a repeated
   option, but here someone who keeps a record for each year or country would pay twice.
4. **A name that looks the same can be paid twice.** Muñoz has 50% of the lyrics, the fee is
   1,000.00, and the record has his 187.50. If his claim is retyped with `n` and a combining tilde,
   he's sent 187.50 again, and a Muñoz who looks the same is listed as overpaid. Exact spelling was
   settled before there were payment runs, when it could only split a payout.
5. **With a minimum, a dispute among `publisher` claims can hold back a composer's money,** even if
   it's really over the lyrics. The fee is 12.00 and the minimum 5.00. Carlos is composer, and he
   and another firm each claim 50 as publisher, so he's sent 6.00. When a third firm claims 50, he's
   sent nothing, and his uncontested 4.50 as composer is carried. Rule 12 covers only `lyricist` and
   `lyrics_publisher`, so it holds here only if the song is marked as published separately.

### What I tried
- A model of my own in Python, on 1,000 random dossiers and tables with eight runs each. Each run
  read the last one's new record, while claims were added, withdrawn and renamed, fees were
  corrected and the minimum changed. Payouts, frozen totals, balances, transfers, the text's lists
  and the new record all agreed to the cent, and a repeated run never paid anything.
- About 120 odd inputs and command lines: minimums and fees at and past their limits, dates,
  repeated and misspelled fields, regions, and names with control characters or wide letters.
- Records that were empty, cut short, joined end to end, behind a link or led by a byte order mark,
  files in the wrong order, and output to a full disk. Each was read rightly or refused.
- The library from another project, with minimums on either side of what claimants are owed.
- Large input: 10,000 set lists of 20 songs, 20,000 dated claims on one share, 100,000 tied claims,
  100,000 accounts of one claimant, 50,000 nested medleys, and a dispute at 200,000 performances.
  The slowest was the first, whose second run read a record of 143 MB, in 3.4 s and 1.1 GB.
