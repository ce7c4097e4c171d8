// What works have earned at one performance, while it waits to be shared out.

import sorted { SortedMap }
import ./amounts { Money }

// A work's rank in the catalog, and whether it's played without its lyrics.
pub type Version = (Int, Bool)

pub data Credit { version: Version, amount: Money }

// `added` and `taken` are its history, which only proofs keep.
pub type Earnings {
  waiting: SortedMap<Version, Money>,
  pub readonly added: ProofOnly<List<Credit>>,
  pub readonly taken: ProofOnly<List<Credit>>,
}
  claim @waiting.is_valid()
  // A version is taken once, with all that's ever added to it.
  claim @taken.all_distinct(total => total.version)
  claim every total in @taken { is_total_of(@added, total.version, total.amount) }
  // The others are waiting, and are lower.
  claim every credit in @added {
    @waiting.has(credit.version) or has_version(@taken, credit.version)
  }
  claim every entry in @waiting.entries() { is_total_of(@added, entry.key, entry.value) }
  claim every entry in @waiting.entries() {
    every total in @taken { entry.key < total.version }
  }

pub spec fn has_version(credits: [Credit], version: Version) -> Bool {
  any credit in credits { credit.version == version }
}

// Whether there are credits for this version, and they add up to the amount.
pub spec fn is_total_of(credits: [Credit], version: Version, amount: Money) -> Bool {
  has_version(credits, version)
    and amount.units
      == credits.sum(credit => if credit.version == version { credit.amount.units } else { 0 })
}

pub spec fn Earnings.cents(self) -> Int { @waiting.entries().sum(entry => entry.value.units) }

pub fn Earnings.new() -> Earnings {
  claim result.cents() == 0 and result.added.is_empty() and result.taken.is_empty()

  Earnings { waiting: SortedMap.new(), added: proof_only([]), taken: proof_only([]) }
}

pub fn Earnings.add_all(edit self, credits: [Credit]) {
  proved require every credit in credits {
    every total in @taken { credit.version.0 < total.version.0 }
  }

  claim @cents() == (old self).cents() + credits.sum(credit => credit.amount.units)
  claim @added == old @added + credits and @taken == old @taken

  for credit in credits { @add(credit) }
}

fn Earnings.add(edit self, credit: Credit) {
  proved require every total in @taken { credit.version.0 < total.version.0 }

  claim @cents() == (old self).cents() + credit.amount.units
  claim @added == old @added + [credit] and @taken == old @taken

  _ = @waiting.put(credit.version, (@waiting.get(credit.version) else 0) + credit.amount)
  @added = proof_only(@added + [credit])
}

pub fn Earnings.take_highest(edit self) -> Credit? {
  claim @added == old @added
  claim if result is some(total) {
    @taken == old @taken + [total]
      and @cents() + total.amount.units == (old self).cents()
      and every earlier in @taken { total.version.0 <= earlier.version.0 }
  } else {
    @taken == old @taken
      and (old self).cents() == 0
      and every credit in @added { has_version(@taken, credit.version) }
  }

  entry = try @waiting.pop_last()
  total = Credit { version: entry.key, amount: entry.value }
  @taken = proof_only(@taken + [total])
  total
}
