// An instrument that's being made, with all that it doesn't share with the others.
import json { Json }
import unicode
import ./billets { Favorite }
import ./fit { Outline }
import ./seasoning { Years }

// An id outlasts a rename. A new one is random, so a tab that's behind can't take another
// instrument for one that has been deleted.
pub type Id = Text

pub type Name = Text
  where not it.is_empty() and unicode.trim(it) == it,
    "An instrument's name can't be blank, or begin or end with a space."

pub data Instrument is Json { name: Name, favorite: Favorite, outline: Outline, years: Years }

pub table Pattern | label: Str | outline: Outline {
  violin          | "Violin"   | Outline { length: 356, width: 208, arch: 15.5, rim: 4 }
  small_violin    | "¾ violin" | Outline { length: 335, width: 195, arch: 14.5, rim: 3.8 }
  viola           | "Viola"    | Outline { length: 410, width: 242, arch: 18, rim: 4.5 }
  cello           | "Cello"    | Outline { length: 755, width: 440, arch: 26, rim: 5.5 }
}
