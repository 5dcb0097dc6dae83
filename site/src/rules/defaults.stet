// What a new workshop and a new instrument start with.
import ./assessment { Request }
import ./billets { Favorite }
import ./fit { Trim }
import ./instruments { Id, Instrument, Name, Pattern }
import ./wood { Tools }

pub const request = Request {
  outline: Pattern.violin.outline,
  trim: Trim { ends: 10, edges: 3, faces: 1, kerf: 2 },
  years: 5,
  tools: Tools { ruler: 0.5, calipers: 0.05, scale: 0.05, tuner: 1 },
}

// It has the usual outline and seasoning, and no favorite.
pub fn instrument(name: Name) -> Instrument {
  Instrument { name, favorite: Favorite {}, outline: request.outline, years: request.years }
}

// This isn't random, since tabs that open a workshop before it's saved have to agree on it.
pub const first_id: Id = "first"

pub const first_name: Name = "Instrument 1"
