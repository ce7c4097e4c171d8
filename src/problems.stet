// Why an input is refused. Each of these would otherwise take a guess about someone's money.

import ./claims { Role }
import ./record { Entry }
import ./sharing { Situation }
import ./works { Right }

// Where the input has a territory, a region or a claimant.
pub type Mention =
  | in_expiry(work: Text)
  | in_claim(claim_id: Text)
  | in_performance(performance: Text)
  | in_entry(Entry)

pub type Problem =
  | unknown_territory(mention: Mention, code: Text)
  | empty_region(Mention)
  | repeated_work(work: Text)
  | unknown_source(work: Text, source: Text)
  | circular_sources(works: List<Text>)
  | not_a_song(work: Text)
  | no_such_right(work: Text, right: Right)
  | overlapping_expiries(work: Text, right: Right)
  | repeated_row(Situation)
  | unfit_row(Situation)
  | missing_row(situation: Situation, performance: Text, work: Text)
  | unknown_played(performance: Text, work: Text)
  | repeated_performance(performance: Text)
  | fees_too_large
  | repeated_claim(claim_id: Text)
  | unknown_claimed(claim_id: Text, work: Text)
  | no_such_role(claim_id: Text, work: Text, role: Role)
  | unknown_paid_performance(Entry)
  | unknown_paid_work(Entry)
  | no_such_paid_role(Entry)
  | repeated_entry(Entry)
  | record_too_large
  | two_spellings(claimant: Text, first: Mention, second: Mention)

pub Mention is Shown {
  fn text(self) -> Text {
    match self {
      :in_expiry(work) => "an expiry of work '{work}'"
      :in_claim(id) => "claim '{id}'"
      :in_performance(id) => "performance '{id}'"
      :in_entry(entry) => "the record's entry for {names_text(entry)}"
    }
  }
}

pub Problem is Shown {
  fn text(self) -> Text {
    match self {
      :unknown_territory(mention, code) =>
        "{mention} names '{code}', which isn't a territory's code in ISO 3166-1"
      :empty_region(mention) => "{mention} has an empty 'only' list, so it applies nowhere"
      :repeated_work(work) => "two works have the id '{work}'"
      :unknown_source(work, source) => "work '{work}' is made from '{source}', which isn't listed"
      :circular_sources(works) => "a work is made from itself: {works.join(" > ")}"
      :not_a_song(work) => "work '{work}' isn't a song, so it can't be published separately"
      :no_such_right(work, right) => "work '{work}' has no {right.name} of its own to expire"
      :overlapping_expiries(work, right) =>
        "work '{work}' has two expiries for its {right.name} in one territory"
      :repeated_row(situation) => "the table has two rows for '{situation}'"
      :unfit_row(situation) =>
        "the table's row for '{situation}' pays a role or a source that such a work doesn't have"
      :missing_row(situation, performance, work) =>
        "the table has no row for '{situation}', which work '{work}' needs at '{performance}'"
      :unknown_played(performance, work) =>
        "performance '{performance}' plays '{work}', which isn't listed"
      :repeated_performance(performance) => "two performances have the id '{performance}'"
      :fees_too_large => "the fees add up to more cents than 64 bits can hold"
      :repeated_claim(id) => "two claims have the id '{id}'"
      :unknown_claimed(id, work) => "claim '{id}' is on '{work}', which isn't listed"
      :no_such_role(id, work, :publisher) =>
        "claim '{id}' is on '{work}', which is published separately, so has no single publisher"
      :no_such_role(id, work, role) if role is :music_publisher | :lyrics_publisher =>
        "claim '{id}' is on '{work}', which isn't published separately, so has no {role.in_words}"
      :no_such_role(id, work, role) =>
        "claim '{id}' is on '{work}', which has no {role.in_words} of its own"
      :unknown_paid_performance(entry) =>
        "{Mention.in_entry(entry)} names a performance that isn't listed"
      :unknown_paid_work(entry) => "{Mention.in_entry(entry)} names a work that isn't listed"
      :no_such_paid_role(entry) =>
        "{Mention.in_entry(entry)} names a role that the work doesn't have"
      :repeated_entry(entry) => "the record has two entries for {names_text(entry)}"
      :record_too_large => "the record's entries add up to more cents than 64 bits can hold"
      :two_spellings(claimant, first, second) =>
        "claimant '{claimant}' is spelled one way in {first} and another in {second}, "
          + "with different Unicode characters that look the same"
    }
  }
}

fn names_text(entry: Entry) -> Text {
  "'{entry.claimant}' as {entry.role.in_words} of '{entry.work}' at '{entry.performance}'"
}
