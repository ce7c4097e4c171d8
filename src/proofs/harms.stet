// The steps behind the rule that lyrics never touch another role's share.

part of royalties

proof fn settled_alike(
  dossier: Dossier,
  other: Dossier,
  performance: Performance,
  first: Distribution,
  second: Distribution,
) {
  require differ_only_in_lyrics(dossier, other) and first.shares() == second.shares()
  require first.is_settled_by(dossier.claims, performance)
    and second.is_settled_by(other.claims, performance)

  claim first.settles_other_roles_like(second)

  prove every at, settled in first.settlements {
    if not is_for_lyrics(settled.share.role) { second.settlements.get(at) == settled }
  } by {
    // Both settle the same share.
    prove first.shares()[at] == second.shares()[at]
    standing_without_lyrics(dossier.claims, settled.share, performance.occasion())

    // The same claims are in force on it in both.
    standing_without_lyrics(other.claims, settled.share, performance.occasion())
  }
}

proof fn standing_without_lyrics(claims: [Claim], share: Share, occasion: Occasion) {
  require not is_for_lyrics(share.role)

  claim standing(claims, share.work, share.role, occasion)
    == standing(without_lyrics(claims), share.work, share.role, occasion)
}
