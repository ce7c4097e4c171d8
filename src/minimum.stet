// Finds the claimants who are owed too little to be worth a transfer.

part proofs/minimum

import ./accounts { Account, Balance }
import ./amounts { Money, subtotals, sum_by_key }
import ./claims { Role }
import ./royalties { is_for_lyrics }

// The claimants who are owed something, but less than the minimum.
pub data BelowMinimum { in_all: Set<Text>, apart_from_lyrics: Set<Text> }

pub spec fn owed_in_all(accounts: [Account], claimant: Text) -> Int {
  accounts.sum(account => account.owed_to(claimant))
}

// What counts toward the minimum, for a debt in this role.
pub spec fn owed_toward(role: Role, accounts: [Account], claimant: Text) -> Int {
  accounts.sum(account => if is_for_lyrics(role) or not is_for_lyrics(account.role) {
    account.owed_to(claimant)
  } else {
    0
  })
}

pub spec fn BelowMinimum.is_true_of(self, accounts: [Account], minimum: Money) -> Bool {
  every role: Role {
    every claimant: Text {
      @carried_for(role).has(claimant)
        == (0 < owed_toward(role, accounts, claimant) < minimum.units)
    }
  }
}

// Whose debts the accounts for this role carry forward. Lyrics don't count toward another role's
// minimum, or else a dispute over them could hold back the music.
pub fn BelowMinimum.carried_for(self, role: Role) -> read Set<Text> {
  if pays_for_lyrics(role) { @in_all } else { @apart_from_lyrics }
}

fn pays_for_lyrics(role: Role) -> Bool { role is :lyricist | :lyrics_publisher }

pub fn below_minimum(accounts: [Account], minimum: Money) -> BelowMinimum {
  claim result.is_true_of(accounts, minimum)

  if minimum == 0 {
    return BelowMinimum { in_all: Set(), apart_from_lyrics: Set() }
  }

  lyrics = opening_balances(accounts, for_lyrics: true)
  music = opening_balances(accounts, for_lyrics: false)
  prove every name: Text {
    waiting_for(lyrics + music, name) == owed_in_all(accounts, name)
  }

  BelowMinimum {
    apart_from_lyrics: owed_less_than(minimum, music),
    in_all: owed_less_than(minimum, lyrics + music),
  }
}

// Those of the accounts for lyrics, or else of all the others.
fn opening_balances(accounts: [Account], for_lyrics: Bool) -> List<Balance> {
  claim every name: Text {
    waiting_for(result, name)
      == accounts.sum(account => if is_for_lyrics(account.role) == for_lyrics {
        account.owed_to(name)
      } else {
        0
      })
  }

  accounts.flat_map(account => if pays_for_lyrics(account.role) == for_lyrics {
    account.opening_balances()
  } else {
    []
  })
}

fn owed_less_than(minimum: Money, opening: [Balance]) -> Set<Text> {
  claim every claimant: Text {
    result.has(claimant) == (0 < waiting_for(opening, claimant) < minimum.units)
  }

  owed = subtotals(opening, balance => balance.claimant, balance => balance.waiting)
  Set.of(owed.keys().filter(claimant => 0 < owed[claimant] < minimum))
}

spec fn waiting_for(balances: [Balance], claimant: Text) -> Int {
  balances.sum(balance => if balance.claimant == claimant { balance.waiting.units } else { 0 })
}
