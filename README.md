# Conflicting Claims on a Tango

This program divides performance royalties among composers, lyricists, arrangers and publishers.
It's for someone who has fees to pass on, and finds that the claims on a piece add up to more than
the whole. It says who is paid, which money has to wait, and exactly which claims collide. Given a
record of what you've already sent, it also says [what to pay now](#payment-runs). You can run it as
a command, or [use it as a library](#using-the-library).

Each fee is divided by playing time, followed through medleys and arrangements to their sources, and
split by the collecting society's table into *shares*. A share is what one role earns from one work.
It's paid to the claims in force on it, unless they add up to more than 100%. Then that share alone
is frozen. The program's main promises [are proved](#whats-proved-and-whats-tested).

## Running it
The command reads two JSON files, and prints a *statement* of what became of the fees.
- The *table* is the society's. It says what percentage of a work's earnings goes to each role.
- The *dossier* is yours. It lists the works, the claims on them, and the performances with their
  fees and set lists.

This folder has an invented [table](example/table.json) and [dossier](example/orchestra.json). Build
the command, and run it on them:

    stet build
    tmp/main example/table.json example/orchestra.json

The [statement](example/statement.txt) begins with the totals and the one dispute:

    Royalties    1,500.00
      paid       1,026.34
      frozen       177.00
      unclaimed    296.66

    Frozen: 177.00 of the lyricist's share of Farol de Barracas
      These claims add up to 150% at San Telmo:
      c2  Ana Quiroga         100%  worldwide  from 1988-04-01
      c3  Herederos de Muñoz   50%  in AR, UY  from 2026-01-01

It goes on to list who is paid, and what nobody has claimed.

Add `--json` for JSON, which also has every share of every performance. The exit code is 0 for a
statement or a payment run, with or without disputes, 1 for input that's refused, and 2 for a wrong
command line, a file that can't be read or output that can't be written. Giving `--paid`,
`--minimum` or `--sent` more than once is a wrong command line, even if the values agree.

### Rounding
Money is divided in whole cents. Each performance is rounded alone, so adding one never changes
another's cents. But **spare cents can favor the same people at every performance,** which matters
if fees are small. Say that Ana and Muñoz each claim half of a song's lyrics, and that it's sung at
1,000 performances for 1.00 each. By the example table, the one whose claim is listed first is paid
190.00, and the other 180.00.

## The input
Both files are JSON, and a field that isn't listed here is refused.

**The dossier** ([example](example/orchestra.json)) has three lists, each with ids that are unique.

| List | Fields |
|-|-|
| `works` | `id`, `kind`, and optional `expiries` and `is_published_separately` |
| `claims` | `id`, `claimant`, `work`, `role`, `percent`, `region`, `from`, and optional `until` |
| `performances` | `id`, `date`, `territory`, `fee`, and a `set_list` of segments |

- A `kind` is `"song"`, `"wordless"`, `{"arrangement": WORK}` or `{"medley": [SEGMENT, …]}`.
  List lyrics that were added to an existing tune as a song of their own, and repeat the claims on
  the music there.
- A segment has a `work`, its `seconds`, and `"is_instrumental": true` if it isn't sung.
- An expiry has a `right` (`music`, `lyrics` or `arrangement`), a `region` and `protected_until`.
- A `region` is `"world"`, `{"only": ["AR", "UY"]}` or `{"except": ["ES"]}`. An empty `only` list is
  refused, and an empty `except` list means the world.
- A territory, in a claim, an expiry or a performance, is one of [250 codes](src/places.stet), in
  capitals: those of ISO 3166-1, and `XK` for Kosovo. Any other is refused and named, so write `GB`
  and not `UK`. Former countries, such as the Soviet Union and Yugoslavia, have no code.
- A `role` is `composer`, `lyricist`, `arranger`, `publisher`, `music_publisher` or
  `lyrics_publisher`. A claim's `percent` is of that role's share, so two equal co-writers claim 50
  each.
- `from`, `until` and `protected_until` include their own day. A fee has up to two decimal places,
  and a percentage up to four.

**The table** ([example](example/table.json), which is complete) is a list of rows. A row gives
percentages that add up to 100 to the roles, and to the `sources` of an arrangement or a medley. Its
`when` says which situation it's for:
- `form` is `sung` or `instrumental` for a song, or else `wordless`, `arrangement` or `medley`.
- `expired` lists exactly those of the work's own rights that have expired, if any.
- `sources_expired` is true if every right in everything that it's made from has expired, even
  in lyrics that aren't sung. It's decided for a whole medley, and not for each segment.

### When the music and the lyrics have different publishers
A song normally has one `publisher`'s share, and any dispute among its publishers freezes all of it.
If its music and its lyrics are published apart, say so on the song:

    {"id": "Farol", "kind": "song", "is_published_separately": true}

Its publishers then claim as `music_publisher` or `lyrics_publisher`. Each is a share of its own, so
the music's only publisher claims 100, and someone who publishes both files two claims. In
[this example](example/publishers.json), two rivals for the lyrics freeze 125.00, and the music's
publisher is still paid 125.00.

The table doesn't change. The row's `publisher` amount is rounded as usual, and then divided:
- If exactly one of the song's rights has expired, the other's publisher has it all.
- Otherwise it follows the row's `composer` and `lyricist` percentages, or is halved if both are 0.
  A spare cent goes to the larger remainder, and on a tie to the music.
- A share with no proportion isn't listed, and has no disputes. Each expires with its own right.

A `publisher`'s claim on such a song is refused. So is either of the two roles on any other work,
and `true` on a work that isn't a song.

## Payment runs
A statement calls everything that's been earned "paid", whether or not you've sent it. To see what
to send now, add `--paid RECORD`, where the record lists what you've sent so far.

**The first run.** In [March](example/runs/march.json), Farol earns 375.00 for each of its writers,
and [the record](example/runs/paid-0.json) is `[]`:

    tmp/main example/table.json example/runs/march.json --paid example/runs/paid-0.json

    To pay now  750.00

    Transfers
      Ana                        375.00
        Farol  lyricist  375.00
      Carlos                     375.00
        Farol  composer  375.00

Send those transfers. Then, with the same files, add `--new-record` and `--sent TOTAL` to print
[the record as it now stands](example/runs/paid-1.json):

    tmp/main example/table.json example/runs/march.json --paid example/runs/paid-0.json \
      --new-record --sent 750 > tmp/paid-1.json

Each of those two options needs the other. The total is what your transfers came to, written like a
fee, with no commas. The run is worked out afresh, and is refused if its total isn't exactly that,
as when the dossier has gained a performance since you paid. **A change that keeps the total isn't
caught,** such as a claim that has passed to someone else.

The program writes no file. **Save the new record under a new name,** since `>` would empty the old
one before it's read.

**The second run.** By [June](example/runs/june.json), Muñoz turns out to have written half of the
lyrics, and another performance has added 150.00 to the composer's and the lyricist's shares:

    tmp/main example/table.json example/runs/june.json --paid tmp/paid-1.json

    To pay now  300.00

    Transfers
      Carlos                     150.00
        Farol  composer  150.00
      Muñoz                      150.00
        Farol  lyricist  150.00

    Waiting
      Muñoz  Farol  lyricist  112.50

    Overpaid
      Ana  Farol  lyricist  112.50

Later earnings will wear Ana's overpayment down. **When money is returned, lower its entry, or
remove the entry if it all came back.** If Ana returns 112.50, lower hers to 262.50, and the next
run pays Muñoz the rest.

**Keep old performances in the dossier while anything from them is owed or carried.** Each run works
out what's owed afresh. If you drop a performance, a record that has entries for it is refused. If
you drop those entries too, what was still owed from it is forgotten, with no warning.

### Carrying small amounts forward
Add `--minimum AMOUNT`, written like a fee, to make no transfer to anyone who's owed less. It needs
`--paid`, and the default is 0. In [this example](example/runs/small.json) the fee is only 20.00:

    tmp/main example/table.json example/runs/small.json --paid example/runs/paid-0.json --minimum 5

    To pay now  7.50

    Transfers
      Carlos                   7.50
        Farol  composer  7.50

    Carried forward
      Ana    Farol  lyricist  3.75
      Muñoz  Farol  lyricist  3.75

What's *carried* isn't waiting, and adds nothing to the new record, so a later run finds it still
owed. Give the same minimum with `--new-record`, so that the run is the one that you paid.
- What a claimant is owed is added up over their accounts, and exactly the minimum is enough. An
  overpayment in one account isn't taken off what another owes.
- **Lyrics don't count toward the minimum for any other role,** so that a dispute over them can't
  hold back a composer's, an arranger's or any other publisher's money.
- A claimant's debts as `lyricist` or `lyrics_publisher` are paid if those debts together reach the
  minimum, or if their other debts together do. So with a minimum of 5.00, someone who's owed 3.00
  as composer and 3.00 as lyricist is sent nothing yet. If it's 7.50 and 0.75, they're sent 8.25,
  and if it's 0.75 and 7.50, just the lyricist's 7.50.
- A transfer is below the minimum only if one of its claimant's accounts has too little, and leaves
  them waiting.

### The record
It's a JSON list, and is read as strictly as the dossier. An entry has a `performance`, `work`,
`role`, `claimant`, and an `amount` above 0, written like a fee. The performance and the work have
to be in the dossier, the work has to have the role, and no two entries may be alike in all four
names. The claimant needn't still have a claim, nor the work still be in that set list. If you
respell a claimant, or come to publish a song separately, change its entries to match.

A run is refused if two claimants, anywhere in the claims or the record, are spelled differently but
are canonically equivalent in Unicode, like `ñ` as one character and as `n` with a combining tilde.
The message says where each spelling is, so copy one over the other. Any other names are different
people, even if they differ only in case or accents. A statement doesn't make this check.

### Accounts
Each work and role is one account, over all performances, and money never moves between accounts.
- If an entry's share is now frozen at its performance, the entry is *contested* up to what its
  claimant's own colliding claims ask for there, and that part isn't recovered while the dispute
  lasts. Each claim asks for its percentage of each frozen share, rounded up to the cent, and a
  claimant's claims never ask for more than that share in all. **A false claim for 100% still
  protects a whole entry,** up to the size of the share.
- The rest of an entry is *received*. That's all of it if its share isn't frozen or is worth 0.00,
  or if its claimant has no claim there.
- A claimant is owed what they've *earned* beyond what they've received, or else is *overpaid*.
- An account holds its shares, whether paid, frozen or unclaimed, less all its entries. If that's
  below zero, the account is *overdrawn*, which you cover yourself.
- Each performance's frozen money is set aside first, less what's contested of that performance's
  entries, but never less than 0.
- What remains pays the debts that aren't carried. If it's too little, it's divided in proportion to
  them, and the rest is *waiting*. Spare cents go to the largest remainders, and on a tie to the
  name that sorts first by code point.
- In the new record, a payment is booked to its claimant's performances in the dossier's order. Each
  entry is raised or added to at most what they earned there, and none is lowered or dropped.

With `--json`, a run has three fields:

| Field | Contents |
|-|-|
| `transfers` | a `claimant` and an `amount` above 0, sorted by name |
| `balances` | `claimant`, `work`, `role`, `earned`, `received`, `contested`, `pay`, `waiting`, `carried` and `overpaid`, for each claimant and account with a figure that isn't 0 |
| `overdrawn` | the total over all accounts |

## Using the library
`distribute` returns a `Statement`, or fails with a `Problem`, such as an unknown territory.
`summarize` adds a statement up into payouts, disputes and unclaimed shares.
`plan_payments(dossier, table, record)`, to which you may add `minimum: 5`, returns a `PaymentRun`,
or fails with a `Problem`. Beside the three fields above, it has each account's `overdrafts` and the
`new_record`. None of them reads or prints anything. [tango.stet](tango.stet) lists the types. In
your own project, run `stet add DIR me/tango` with this folder as DIR, and then:

```stet
import me/tango { Dossier, Row, Table, distribute, summarize }

pub fn colliding_ids(dossier: Dossier, rows: [Row]) -> List<List<Text>> {
  statement = distribute(dossier, Table.new(rows))
  summarize(statement).disputes.map(dispute => dispute.claims.map(filed => filed.id))
}
```

## What's proved, and what's tested
The main promises are **proved** for every input that the library accepts:
- Paid, frozen and unclaimed amounts equal the royalties to the cent.
- A share is frozen only if the claims in force on it exceed 100%. It then pays nobody, and lists
  exactly those claims.
- A lyricist's or a lyrics publisher's claim never moves a cent of any other role's money, in a
  statement or in a payment run. So a dispute among such claims never freezes the music.
- No claim earns anything outside its dates or territory, or from a right that has expired.
- A payment run pays nobody more than they've earned in an account and not yet received, and never
  spends frozen money.
- Nothing is paid twice. With the same dossier, table and minimum, a run on the new record has no
  transfers.

Reading the files and printing the answers are **only tested**. So are that sound input is accepted,
who gets each spare cent, and the order of each list. The sections below give the details.

### Proved of a statement
These are **proved** of every statement that `distribute` returns (src/royalties.stet and
src/harms.stet):
- Paid, frozen and unclaimed amounts equal the fees to the cent, for each performance and over all,
  and the payments add up to what's called paid.
- Each fee is divided by playing time. What a work earns is divided by the table's row for its
  situation, with sung and instrumental earnings kept apart. The sources' part is divided by playing
  time again. No division loses a cent, and each part is within a cent of exact (src/trail.stet).
- A work has no share unless it was played, or something that was played is made from it.
- A song that's published separately has its publishers' amount divided as above, each share to
  within a cent. Whatever the song earns, those shares add up to exactly what one publisher would
  have of it, and its writers' shares are the same.
- Claims never change the size of a share, and claims as `lyricist` or `lyrics_publisher` never move
  a cent of what's paid, frozen or unclaimed for any role but those two.
- A share is frozen only if the claims in force on that same work and role exceed 100%.
- No claim earns anything outside its dates or territory.
- The dossier names only territories on the program's list, and has no empty `only` list.
- A share is called expired exactly if its work's expiries say so for that date and territory. It's
  then unclaimed, and pays nobody.
- An overclaimed share that hasn't expired is frozen whole, pays nobody, and lists exactly the
  claims in force on it.
- On any other share that hasn't expired, each claim in force gets its percentage, to within a cent.

These are **proved** of that statement's summary (src/summary.stet and src/summary_harms.stet):
- Its payouts, disputes and unclaimed amounts add up to the statement's three totals, and so to the
  fees.
- Each claimant who's paid has one payout, which is exactly their own payments, claim by claim.
- Every cent of a payout is on a claim that its payee filed, from performances at which that claim
  was in force, on a right that hadn't expired and wasn't overclaimed.
- Each set of colliding claims has one dispute, with just the money that it froze and the
  performances at which it collided. At each of those, its claims are exactly the ones in force.
- What's unclaimed is listed under its own work and role, and as expired or not.

### Proved of a payment run
These are **proved** of every payment run that `plan_payments` returns, and each account that has a
share or an entry (src/payment_run.stet and src/run_harms.stet):
- Each claimant who has earned or been sent anything in an account has one balance there, whose
  figures follow [the rules for accounts](#accounts).
- A claimant's one transfer is the sum of what their accounts pay them. `overdrawn` is the total by
  which accounts are below zero.
- Nobody who's owed less than the minimum, over all their accounts, gets a transfer.
- What an account owes a claimant is exactly what's paid, waiting and carried.
- A debt is carried whole or not at all. None of a claimant's is carried if their debts apart from
  lyrics reach the minimum. Otherwise those are carried, and so are their debts on lyrics, unless
  these reach the minimum by themselves. So someone who's owed the minimum in all may still have
  everything carried.
- A transfer is below the minimum only if one of its claimant's accounts leaves them waiting.
- An account pays in full the debts that it doesn't carry. If it has too little once its frozen
  money is set aside, it divides what it has among them, in proportion and to within a cent. So
  nobody waits while their account could pay them.
- No account pays a claimant more than they've earned there and not yet received. What's contested,
  and what another account has overpaid them, aren't taken off.
- No more is contested than its claimant's own colliding claims ask for. So an account sends nobody
  more once they've had all that those ask for and all that they've earned there.
- No account pays more than it holds, or spends frozen money: after a payment, that money is either
  still held or was already sent, as the contested part of an entry.
- The new record lowers no entry, repeats none, and raises none above what was earned there. A
  claimant's entries in an account rise by exactly what it pays them.
- A run with the same dossier, table and minimum and the new record has no transfers.
- Claims and entries as `lyricist` or `lyrics_publisher` change no balance for any other role,
  whatever the minimum.
- The record that you gave has no repeated entry, and none for a performance, work or role that the
  dossier lacks. Which roles a work has is only tested.
- No two claimants in the claims and that record are spelled differently but canonically equivalent.

This is **proved** of the command (src/main.stet):
- It makes the JSON of a new record only if that record's total is exactly `--sent` above that of
  the one that it read. The JSON itself is only tested.

### Where the proofs stop
- The proofs say nothing of input that's refused or causes a panic, and they take the claims of
  Stet's own libraries as given.
- "Lyrics" means the roles `lyricist` and `lyrics_publisher`. A dispute among `publisher` claims
  freezes that whole share, even if it's over the lyrics. It can also leave a claimant below the
  minimum, so that their other money is carried.
- Two ids, claimants or territories are the same only if they're spelled exactly alike.
- "Within a cent" is for each division at each performance. So rounding can add up along a chain of
  sources, over repeats in a set list, and over many performances in one payout.

### Only tested
- Worked examples and a separate plain model test that sound input is accepted, who gets each spare
  cent, the order of each list, which entries of 0.00 the summary has, and that a dispute names a
  performance only once. The whole statement and summary are compared with the model, on random
  dossiers and tables. That leaves out only which of two unrelated works a performance lists first.
- Payment runs have worked examples and a plain model too. These test that a sound record is
  accepted, that the next run accepts the new record, who gets each spare cent, which performances a
  payment is booked to first, the order of each list, and the list of overdrawn accounts.
- Random dossiers test that publishing a song separately changes nothing of what reaches it, or any
  other work.
- The list of territories is tested for its size, its spelling and a few codes that it must or
  mustn't have.
- The command's tests (src/main.tests and src/command/) cover reading the files and the command
  line, handing them to the library, refusing bad input or a repeated option, what each refusal
  says, and accepting the right `--sent`.
- test/caller.py calls the library from another project, through tango.stet.
- The printed text and JSON are compared with random summaries and payment runs.
- test/large.py runs the built program on 20,000 works (across 2,000 set lists, with one publisher
  and with two, as one chain of arrangements and as one medley), and on a dispute among 20,000
  claims. It makes payment runs for 20,000 accounts, and for one account with 20,000 performances,
  40,000 claimants or 20,000 contested entries, and one with a minimum for 40,000 accounts.

### Checked at run time
The program checks the limits on each value as it runs, such as that a percentage is at most 100 and
that a row adds up to 100. It also checks any index or sum that the compiler couldn't prove safe.
