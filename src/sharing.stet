// The collecting society's table, which says how a work's earnings are shared in each situation.

import json { Json }
import ./amounts { Percent, whole }
import ./claims { Role }
import ./problems { Problem }
import ./works { Kind, Right }

// `sung` and `instrumental` are the two ways to play a song. A `wordless` work never had lyrics.
pub type Form = sung | instrumental | wordless | arrangement | medley

pub data Situation is Json {
  form: Form,
  expired: Set<Right> = Set(),    // exactly those of the work's own rights that have expired
  sources_expired: Bool = false,  // all that it's made from is in the public domain
}

// `sources` is the part that an arrangement or a medley passes on to the works it's made from.
pub data Row is Json {
  when: Situation,
  composer: Percent = 0,
  lyricist: Percent = 0,
  arranger: Percent = 0,
  publisher: Percent = 0,
  sources: Percent = 0,
} where composer + lyricist + arranger + publisher + sources == whole, "must add up to 100"

pub type Table { pub readonly rows: List<Row> }
  claim every at, row in @rows {
    every earlier in @rows[..at] { earlier.when != row.when }
  }
  claim every row in @rows { row.fits_its_form() }

pub table form_of(kind: Kind, is_instrumental: Bool) -> Form {
  :song           | false => :sung
  :song           | true  => :instrumental
  :wordless       | _     => :wordless
  :arrangement(_) | _     => :arrangement
  :medley(_)      | _     => :medley
}

pub Situation is Shown {
  fn text(self) -> Text {
    var words = Text(@form.name)
    for right in Right.all {
      if @expired.has(right) { words += ", {right.name} expired" }
    }

    if @sources_expired { words += ", sources expired" }
    words
  }
}

pub fn Row.percent_for(self, role: Role) -> Percent {
  match role {
    :composer => @composer
    :lyricist => @lyricist
    :arranger => @arranger
    :publisher => @publisher
    :music_publisher | :lyrics_publisher => 0  // They have no column, and divide the publisher's.
  }
}

// The weights of the music's publisher and of the lyrics', in a song that's published separately.
pub fn Row.publishing_weights(self) -> (Int, Int) {
  match (@when.expired.has(:music), @when.expired.has(:lyrics)) {
    (true, false) => (0, 1)
    (false, true) => (1, 0)
    _ if @composer == 0 and @lyricist == 0 => (1, 1)
    else => (@composer.units, @lyricist.units)
  }
}

// Whether the row gives only to roles and sources that such a work has.
pub fn Row.fits_its_form(self) -> Bool {
  match @when.form {
    :sung | :instrumental => @arranger == 0 and @sources == 0
    :wordless => @lyricist == 0 and @arranger == 0 and @sources == 0
    :arrangement | :medley => @composer == 0 and @lyricist == 0
  }
}

// A table only needs rows for the situations that come up.
pub fn Table.new(rows: [Row]) -> Table fails Problem {
  claim if succeeds { identical(result.rows, rows) }

  for at, row in rows {
    if not row.fits_its_form() { fail Problem.unfit_row(row.when) }
    if rows[..at].any(earlier => earlier.when == row.when) { fail Problem.repeated_row(row.when) }
  }

  Table { rows }
}

pub fn Table.row_for(self, situation: Situation) -> read Row? {
  @rows.first_where(row => row.when == situation)
}
