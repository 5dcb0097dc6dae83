import ./billets { Favorite }
import ./helpers { cut, day, good_billet, request, target }

fn assessed(billet: Billet) -> Assessment {
  assess(billet, none, request, target, day("2026-06-15"))
}

test "a billet that fits, has seasoned and is fully measured is listed" {
  expect assessed(good_billet("A")).standing() == :listed
}

test "any one missing measurement keeps a billet out, and is named" {
  for measure in billet_measures {
    var billet = good_billet("A")
    _ = billet.readings.swap_remove(measure)
    expect assessed(billet).standing() == :unmeasured
      and assessed(billet).reasons == [:unmeasured([measure])]
  }

  expect assessed(Billet { ..good_billet("A"), cut_on: none }).standing() == :unmeasured
}

test "a billet with several faults has them all, and stands by the worst" {
  var billet = Billet { ..good_billet("A"), cut_on: cut("2021-06-16") }
  _ = billet.readings.swap_remove(:strip_pitch)
  expect assessed(billet).standing() == :unseasoned
  billet.readings[:length] = 370
  found = assessed(billet)
  expect found.standing() == :too_small
  expect found.reasons == [
    :too_small(Clearance { aspect: :length, has: 350, needs: 356 }),
    :too_young(5, day("2026-06-16")),
    :unmeasured([:strip_pitch]),
  ]
}

test "edges that were entered the wrong way round make no difference" {
  var swapped = good_billet("A")
  swapped.readings[:thick_edge] = 22
  swapped.readings[:thin_edge] = 48
  expect swapped.blank() == good_billet("A").blank()
}

test "nothing is ranked without a favorite, or with a strip too light for the scale" {
  expect assess(good_billet("A"), none, request, none, day("2026-06-15")).standing() == :no_estimate
  expect assessed(good_billet("A", strip_weight: 0.05)).standing() == :no_estimate
}

test "a favorite's wood comes only from the source that was chosen" {
  var favorite = Favorite { source: :figures, readings: good_billet("A").readings }
  for measure in billets.top_measures { favorite.readings[measure] = 1 }
  expect favorite.target(request.tools) is none and favorite.missing() == [:density, :stiffness]
  favorite.source = :offcut
  expect favorite.target(request.tools) is some(found) and found.wood.density.is_near(400.0, 1e-9)
}

test "wood that can't season before the calendar ends isn't said to be uncut" {
  billet = Billet { ..good_billet("A"), cut_on: cut("9998-01-01") }
  expect assess(billet, none, request, target, day("9999-01-01")).reasons == [:too_young(5, none)]
  expect assessed(billet).reasons == [:not_cut_yet(cut("9998-01-01"))]
}

fn reasons_on(today: Str, year: Str, years: Years) -> List<Reason> {
  billet = Billet { ..good_billet("A"), cut_on: cut(year) }
  assess(billet, none, Request { ..request, years }, target, day(today)).reasons
}

test "a year alone has seasoned only once its last day has" {
  expect reasons_on(each("2025-01-01", "2025-12-30"), "2020", 5)
    == [:too_young(5, day("2025-12-31"))]
  expect reasons_on("2025-12-31", "2020", 5).is_empty()
  expect reasons_on("2026-06-15", "9999", 5) == [:not_cut_yet(cut("9999"))]
}

test "wood of this year is young, and only that of a later year is uncut" {
  expect reasons_on("2026-01-01", "2026", 5) == [:too_young(5, day("2031-12-31"))]
  expect reasons_on("2026-06-15", "2026", 0) == [:too_young(0, day("2026-12-31"))]
  expect reasons_on("2026-12-31", "2027", 0) == [:not_cut_yet(cut("2027"))]
}
