// Finds the claimants who are owed too little to be worth a transfer.

import ./accounts { Account, Balance }
import ./amounts { Money, subtotals }
import ./claims { Role }

// The claimants who are owed something, but less than the minimum.
pub data BelowMinimum { in_all: Set<Text>, apart_from_lyrics: Set<Text> }

// Whose debts the accounts for this role carry forward. Lyrics don't count toward another role's
// minimum, or else a dispute over them could hold back the music.
pub fn BelowMinimum.carried_for(self, role: Role) -> read Set<Text> {
  if pays_for_lyrics(role) { @in_all } else { @apart_from_lyrics }
}

fn pays_for_lyrics(role: Role) -> Bool { role is :lyricist | :lyrics_publisher }

pub fn below_minimum(accounts: [Account], minimum: Money) -> BelowMinimum {
  if minimum == 0 {
    return BelowMinimum { in_all: Set(), apart_from_lyrics: Set() }
  }

  opening = accounts.flat_map(account => account.opening_balances())
  BelowMinimum {
    in_all: owed_less_than(minimum, opening),
    apart_from_lyrics: owed_less_than(
      minimum,
      opening.filter(balance => not pays_for_lyrics(balance.role)),
    ),
  }
}

fn owed_less_than(minimum: Money, opening: [Balance]) -> Set<Text> {
  owed = subtotals(opening, balance => balance.claimant, balance => balance.waiting)
  Set.of(owed.keys().filter(claimant => 0 < owed[claimant] < minimum))
}
