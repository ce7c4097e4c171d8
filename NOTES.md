# Notes

## Open questions about the spec
None.

## Rules that must always hold
1. A dispute over the lyrics never freezes an uncontested music share. No claim or entry for a
   lyricist or a lyrics publisher moves a cent of what's paid, frozen or unclaimed for any other
   role.
2. Paid, frozen and unclaimed amounts equal the royalties to the cent.
3. No claim earns anything outside its dates or territory.
4. Only an overclaimed share is frozen. Nobody is paid from one, and I'm told exactly which claims
   collide.
5. An uncontested claim gets its percentage of the share, to within a cent.
6. Nobody is paid for a right that has expired.
7. A fee follows the playing time and the society's table, through medleys and arrangements, back to
   their sources.
8. A song's two publishers' shares add up, to the cent, to the one that it would otherwise have, and
   no other share changes size.
9. No statement is made from a dossier that names an unknown territory.
10. No transfer takes a claimant beyond what they've earned or an account beyond what it holds, or
    spends frozen money.
11. No cent is lost: what each account owes a claimant is exactly what's paid, waiting and carried.
    Nobody waits while their account could pay them.
12. Nothing is paid twice: with the same dossier, table and minimum, the new record leaves nothing
    to pay.
13. Nobody who's owed less than the minimum gets a transfer, and a transfer is below the minimum
    only if one of its claimant's accounts leaves them waiting.
14. No more of an entry is contested than its claimant's own colliding claims ask for.
15. The command never prints a new record that adds more or less than I said I sent.

## Other rules
The owner has settled these:
- The fees are the royalties, in one currency, without commission or tax.
- An `except` list of all 250 territories is accepted, though it applies nowhere.
- An account can use the unclaimed money of an expired right to pay what someone earned at a
  performance where the right was protected.

The rest are the program's own choices:
- Money is rounded to cents at each division: by time, by the table and among claims. Spare cents go
  to the largest remainders. A tie goes to the segment or claim listed first, to a claim before the
  unclaimed part, and in a row to the composer, lyricist, arranger, publisher and sources in turn.
- Within a performance, a work's sung earnings are added up before the table divides them, and so
  are its instrumental ones.
- What nobody claims stays unclaimed, and doesn't go to the other claimants. That includes the
  publisher's share of an unpublished work, which its writers may claim as their own publishers.
- Two claims by the same claimant add up, and can collide, like any others.
- If an arrangement or a medley is played as an instrumental, so is everything that it's made from.
- A right with no expiry for a territory is protected there. A `publisher`'s share expires with the
  last of the work's own rights.
- An arrangement or a medley has only an arranger and a publisher of its own. Composers and
  lyricists claim on its sources, and an arranger can't claim on an original.
- Collisions are reported only for shares of works that were played, even if they're worth 0.00.
  There are none on an expired right, or on a role or sources that the table gives 0%.
- Each list in the summary has its largest amounts first, and equal ones in the statement's order.
  A claim that earns 0.00 is listed, but an unclaimed amount of 0.00 isn't. A dispute has its claims
  and its performances in the dossier's order.
- A performance lists a work's shares before those of its sources, and instrumental before sung.
  Their roles go composer, lyricist, arranger and publishers, with the music's publisher first.
- The whole input is refused, naming the first fault, for a blank id or claimant, a repeated id, an
  unknown work, a work made from itself, a claim on a role or an expiry of a right that the work
  lacks, two expiries of one right in one territory, an empty set list, a segment of 0 seconds, a
  negative fee, a claim of 0% or over 100%, a claim that ends before it begins, or fees that
  overflow 64 bits of cents.
- An unknown territory or an empty `only` list is refused even on a work that wasn't played, or in a
  claim that has lapsed.
- A table is refused if it has two rows for one situation, pays a role or a source that the form
  lacks, or has no row for a situation that comes up. No other row is used in its place.
- A payment run's balances are sorted by claimant, work and role, and its overdrawn accounts by work
  and role. Roles are in the same order as a work's shares.
- A debt below the minimum is carried, and doesn't wait, even if its account couldn't have paid it.
  So what's left of a debt that was cut short may be waiting in one run, and carried in the next.
- A new record has the old entries in their places, and then the added ones, by work, role and the
  dossier's order of performances and claims. `--json` makes no difference to it.
- A record is refused for a blank claimant, or if one account's entries, or all that's overdrawn,
  overflow 64 bits of cents. Its grand total may, so that a new record is never refused.
