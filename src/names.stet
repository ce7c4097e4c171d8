// What claimants, works, claims and performances are called.

import unicode

// With a blank name, a statement couldn't say who is paid, for what, or which claims collide.
pub type Name = Text where not unicode.trim(it).is_empty(), "can't be blank"
