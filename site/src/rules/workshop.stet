// All that's kept between visits, and what a new workshop starts with.
import json { Json }
import ./assessment { Request }
import ./billets { Favorite }
import ./fit { Outline, Trim }
import ./stock { Stock }
import ./wood { Tools }

pub data Workshop is Json {
  stock: Stock = Stock(),
  favorite: Favorite = Favorite {},
  request: Request = usual_request,
}

pub data FavoriteChanged { now: Favorite }

// `former` is the favorite as it was when its form was opened.
pub fn Workshop.save_favorite(edit self, favorite: Favorite, former: Favorite) {
  // Nothing that she wrote down is lost, unless it's just what the form began with.
  claim fails == (old @favorite != former)
  claim identical(self, if fails { old self } else { Workshop { ..old self, favorite } })

  if @favorite != former { fail FavoriteChanged { now: copy @favorite } }
  @favorite = favorite
}

pub table Pattern | label: Str | outline: Outline {
  violin          | "Violin"   | Outline { length: 356, width: 208, arch: 15.5, rim: 4 }
  small_violin    | "¾ violin" | Outline { length: 335, width: 195, arch: 14.5, rim: 3.8 }
  viola           | "Viola"    | Outline { length: 410, width: 242, arch: 18, rim: 4.5 }
  cello           | "Cello"    | Outline { length: 755, width: 440, arch: 26, rim: 5.5 }
}

const usual_request = Request {
  outline: Pattern.violin.outline,
  trim: Trim { ends: 10, edges: 3, faces: 1, kerf: 2 },
  years: 5,
  tools: Tools { ruler: 0.5, calipers: 0.05, scale: 0.05, tuner: 1 },
}
