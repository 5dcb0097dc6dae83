import test_tabs { css, open_tab }

with test_tabs

test "no winner is named while the lightest is too close to call" {
  tab = open_tab("/")
  expect tab.texts(css(".lightest strong")) == ["VF-03 and VF-07"]
    and tab.is_visible("too close to call")
  expect tab.texts(css(".lightest .why"))
    == ["VF-03 would weigh about 59.4 g at 2.85 mm thick, against 64.0 g in the wood of Lucia."]

  tab.type("Years of seasoning", "2")
  expect tab.texts(css(".lightest strong")) == ["VF-11"] and not tab.is_visible("too close to call")
  expect tab.is_visible("Your outline on VF-11, to scale")
}

test "the billet most like the favorite is a twin if there is one, and otherwise the nearest" {
  tab = open_tab("/")
  expect tab.texts(css(".alike p"))
    == ["BG-01", "Both density and stiffness match, to within measuring error."]

  tab.type("Years of seasoning", "10")
  expect tab.texts(css(".alike p"))
    == ["RI-12", "None is a match. This is nearest, at +4% in density and ±0% in stiffness."]
}
