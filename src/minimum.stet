// Finds the claimants who are owed too little to be worth a transfer.

part proofs/minimum

import ./accounts { Account, Tally }
import ./amounts { Money, subtotals, sum_by_key }
import ./claims { Role }
import ./royalties { is_for_lyrics }

// The claimants who are owed something, but too little for their lyrics to be paid, or their music.
pub data BelowMinimum { for_lyrics: Set<Text>, for_music: Set<Text> }

pub spec fn owed_in_all(accounts: [Account], claimant: Text) -> Int {
  accounts.sum(account => account.owed_to(claimant))
}

// What the accounts for lyrics owe, or else all the others.
pub spec fn owed_on(lyrics: Bool, accounts: [Account], claimant: Text) -> Int {
  accounts.sum(account => if is_for_lyrics(account.role) == lyrics {
    account.owed_to(claimant)
  } else {
    0
  })
}

// What has to reach the minimum, for a debt in this role to be paid.
pub spec fn owed_toward(role: Role, accounts: [Account], claimant: Text) -> Int {
  music = owed_on(false, accounts, claimant)
  if is_for_lyrics(role) { max(owed_on(true, accounts, claimant), music) } else { music }
}

pub spec fn BelowMinimum.is_true_of(self, accounts: [Account], minimum: Money) -> Bool {
  every role: Role {
    every claimant: Text {
      @carried_for(role).has(claimant)
        == (0 < owed_toward(role, accounts, claimant) < minimum.units)
    }
  }
}

// Whose debts the accounts for this role carry forward.
pub fn BelowMinimum.carried_for(self, role: Role) -> read Set<Text> {
  if pays_for_lyrics(role) { @for_lyrics } else { @for_music }
}

fn pays_for_lyrics(role: Role) -> Bool { role is :lyricist | :lyrics_publisher }

// Lyrics don't count toward the music's minimum, or else a dispute over them could hold it back.
// Nor are the two added up for the lyrics, which would then be sent alone in too small a transfer.
pub fn below_minimum(accounts: [Account], minimum: Money) -> BelowMinimum {
  claim result.is_true_of(accounts, minimum)

  if minimum == 0 { return BelowMinimum { for_lyrics: Set(), for_music: Set() } }

  lyrics = debts(accounts, for_lyrics: true)
  music = debts(accounts, for_lyrics: false)
  BelowMinimum {
    for_lyrics: Set.of(
      (lyrics.keys() + music.keys()).filter(
        name => 0 < max(lyrics.get(name) else 0, music.get(name) else 0) < minimum
      )
    ),
    for_music: Set.of(music.keys().filter(name => 0 < music[name] < minimum)),
  }
}

// What each claimant is owed by the accounts for lyrics, or else by all the others.
fn debts(accounts: [Account], for_lyrics: Bool) -> Map<Text, Money> {
  claim every name: Text {
    (result.get(name) else 0).units == owed_on(for_lyrics, accounts, name)
  }

  subtotals(tallies_in(accounts, for_lyrics), tally => tally.claimant, tally => tally.owed())
}

fn tallies_in(accounts: [Account], for_lyrics: Bool) -> List<Tally> {
  claim every name: Text {
    result.sum(tally => if tally.claimant == name { tally.owed().units } else { 0 })
      == owed_on(for_lyrics, accounts, name)
  }

  accounts.flat_map(account => if pays_for_lyrics(account.role) == for_lyrics {
    account.tallies()
  } else {
    []
  })
}
