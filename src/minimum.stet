// Finds the claimants who are owed too little to be worth a transfer.

part proofs/minimum

import ./accounts { Account, Tally }
import ./amounts { Money, subtotals, sum_by_key }
import ./claims { Role }
import ./royalties { is_for_lyrics }

// A claimant's debts are added up in two groups. The second has composers, arrangers, joint
// publishers and music publishers.
pub type RoleGroup = lyrics | other_roles

// The claimants who are owed something, but too little for their debts in each group to be paid.
pub data BelowMinimum { for_lyrics: Set<Text>, for_other_roles: Set<Text> }

pub spec fn owed_in_all(accounts: [Account], claimant: Text) -> Int {
  accounts.sum(account => account.owed_to(claimant))
}

// What the account adds to a claimant's debts in this group.
spec fn counted(group: RoleGroup, account: Account, claimant: Text) -> Int {
  if is_for_lyrics(account.role) == (group == :lyrics) { account.owed_to(claimant) } else { 0 }
}

pub spec fn owed_on(group: RoleGroup, accounts: [Account], claimant: Text) -> Int {
  accounts.sum(account => counted(group, account, claimant))
}

// What has to reach the minimum, for a debt in this role to be paid.
pub spec fn owed_toward(role: Role, accounts: [Account], claimant: Text) -> Int {
  other_roles = owed_on(:other_roles, accounts, claimant)
  if is_for_lyrics(role) {
    max(owed_on(:lyrics, accounts, claimant), other_roles)
  } else {
    other_roles
  }
}

pub spec fn BelowMinimum.is_true_of(self, accounts: [Account], minimum: Money) -> Bool {
  every role: Role {
    every claimant: Text {
      @carried_for(role).has(claimant)
        == (0 < owed_toward(role, accounts, claimant) < minimum.units)
    }
  }
}

// Whose debts the accounts for this role carry forward.
pub fn BelowMinimum.carried_for(self, role: Role) -> read Set<Text> {
  match group_of(role) {
    :lyrics => @for_lyrics
    :other_roles => @for_other_roles
  }
}

table group_of(role: Role) -> RoleGroup {
  :lyricist or :lyrics_publisher                           => :lyrics
  :composer or :arranger or :publisher or :music_publisher => :other_roles
}

// Lyrics don't count toward the other roles' minimum, or else a dispute over them could hold those
// back. Nor are the two added up for the lyrics, which would then be sent alone in too small a
// transfer.
pub fn below_minimum(accounts: [Account], minimum: Money) -> BelowMinimum {
  claim result.is_true_of(accounts, minimum)

  if minimum == 0 {
    return BelowMinimum { for_lyrics: Set(), for_other_roles: Set() }
  }

  lyrics = debts(accounts, :lyrics)
  others = debts(accounts, :other_roles)
  BelowMinimum {
    for_lyrics: Set.of(
      (lyrics.keys() + others.keys()).filter(
        name => 0 < max(lyrics.get(name) else 0, others.get(name) else 0) < minimum
      )
    ),
    for_other_roles: Set.of(others.keys().filter(name => 0 < others[name] < minimum)),
  }
}

// What each claimant is owed by the accounts in this group.
fn debts(accounts: [Account], group: RoleGroup) -> Map<Text, Money> {
  claim every name: Text {
    (result.get(name) else 0).units == owed_on(group, accounts, name)
  }

  subtotals(tallies_in(accounts, group), tally => tally.claimant, tally => tally.owed())
}

fn tallies_in(accounts: [Account], group: RoleGroup) -> List<Tally> {
  claim every name: Text {
    result.sum(tally => if tally.claimant == name { tally.owed().units } else { 0 })
      == owed_on(group, accounts, name)
  }

  accounts.flat_map(account => if group_of(account.role) == group { account.tallies() } else { [] })
}
