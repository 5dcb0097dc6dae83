const violin = Outline { length: 356, width: 208, arch: 15.5, rim: 4 }
const trim = Trim { ends: 10, edges: 3, faces: 1, kerf: 2 }

// This has nothing to spare: 356 + 20 long, 104 + 6 wide, and 2 × (15.5 + 1) + 2 thick.
const exact = Blank { form: :wedge, length: 376, width: 110, thick: 35, thin: 35 }

fn lacking(blank: Blank) -> List<Aspect> {
  clearances(blank, violin, trim).filter(it => not it.is_enough()).map(it => it.aspect)
}

test "a billet with nothing to spare fits, and one a hair smaller doesn't" {
  expect fits(exact, violin, trim)
  expect lacking(Blank { ..exact, length: 375.999 }) == [:length]
  expect lacking(Blank { ..exact, width: 109.999 }) == [:width]
  expect lacking(Blank { ..exact, thin: 34.999 }) == [:crown]
}

test "a wedge that's tall enough at the joint can taper too fast for the arch" {
  // The crown ends 29 mm in, where this is 36 - 16 × 29 / 116 = 32 thick, so a half has 14.
  tapered = Blank { ..exact, width: 116, thick: 36, thin: 20 }
  expect lacking(tapered) == [:crown]
  expect clearances(tapered, violin, trim)[2].has == 14
}

test "a wedge can be too thin at the rim alone" {
  expect lacking(Blank { ..exact, thick: 60, thin: 10 }) == [:rim]
}

test "a sawn pair loses no kerf, and one piece needs the whole width" {
  pair = Blank { ..exact, form: :pair, thick: 16.5, thin: 16.5 }
  expect fits(pair, violin, trim)
  expect lacking(Blank { ..pair, form: :one_piece, width: 213.999 }) == [:width]
  expect fits(Blank { ..pair, form: :one_piece, width: 214 }, violin, trim)
}

test "one piece has its crown in the middle, and not at its thick edge" {
  // The crown ends 133 mm in, where this is 22 - 14 × 133 / 266 = 15 thick before planing.
  slab = Blank { form: :one_piece, length: 400, width: 266, thick: 22, thin: 8 }
  expect clearances(slab, violin, trim)[2].has == 14
}
