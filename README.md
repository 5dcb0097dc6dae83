# Violin Wood Shortlist

A web page that ranks a violin maker's spruce by what each top would weigh, once it's thinned to the
stiffness of a favorite instrument's top. It has no server, and keeps its data in the browser. It's
written in Stet, whose pages are experimental, and it has only been tried in Chromium.

It opens on a made-up stock. For real wood, choose **My stock**, describe the favorite, and add each
billet's size, its cutting date, and the size, weight and ringing pitch of a test strip. **Stock**
also imports and exports CSV. Set the outline and the seasoning at the side, and click a billet to see
the top drawn on it. **How it works** has the formulas, and what they leave out.

    stet run --watch                  # serves it at http://127.0.0.1:8080
    stet prove --thorough
    stet test --thorough --scripts
    stet release                      # writes the site to site/dist

## The rules, and what's proved

The claims are in site/src/rules. They're about those functions, and not about what's drawn.

- **A billet is listed only if the top fits after trimming.** That's proved for the length, the width,
  and the arch at every place across a tapered billet, for the arch's shape given below.
- **It's listed only if it has seasoned for the full time.** It's proved that the anniversary has
  come, and that it has had at least 365 days for each year. Finding today's date is only tested.
- **Nothing missing is filled in.** It's proved that a listed billet has all nine measurements and a
  date, that a blank field is never read as a number, and that the favorite gives nothing to match
  until all of its figures are in. Blank cells in a CSV file, and keeping the made-up workshop apart
  from your own, are only tested.
- **Overlapping ranges are too close to call.** It's proved that a finalist's rivals are exactly those
  whose weight ranges overlap or touch its own, and that the order of any other pair holds wherever in
  their ranges the real weights lie.
- **The list is complete and in order.** It's proved that the lightest estimate comes first, that each
  billet is either listed or left out, once, and that one which meets the rules is left out only if it
  has no estimate. When it has one is only tested: it needs a favorite, and readings that are larger
  than their tools' errors.
- **Saving a billet from the form never loses or changes another.** That's proved of the stock. An
  import does replace billets of the same name, and it's tested that it asks first.

The physics is only tested, against worked examples. So is the rule that a range holds the true figure
when the tools err within their limits, which is tried on generated readings. Page tests read back the
figures, plots and drawings, and go through the forms, the files, saving and two tabs at once. They
press the button that plays a pitch, but nothing checks the sound.

## Where the brief was silent

- Density and stiffness both come from the strip. Tops match when stiffness × thickness³ is the same,
  and weight is scaled from the favorite's real top.
- The lightest top ranks first. The billet most like the favorite's wood is named beside it.
- A range is the worst case of the tools' errors, rounded outward. The favorite's figures count as
  exact, since an error in them would scale every weight alike.
- The arch needs its full height over the middle quarter of the top's width, and a straight slope from
  there to the rim. A fuller arch needs a greater height entered. A billet's own sizes are taken as
  exact, so leave a margin in the trimming.
- Seasoning is in whole years. Wood cut on February 29 waits for March 1 in other years. A billet with
  no date isn't listed even at 0 years, and dates before 1500 are refused as typing mistakes.
- Figures that aren't like spruce are ranked, with a warning.
- The outline, trimming and tool errors start at usual values, which can all be changed at the side.
- If two tabs edit the same billet, the later save wins.

## The code

In site/src, rules/ has the rules, bench.stet the page's state, drawing/ the geometry of the pictures,
and views/ the screens.

It uses Stet's look, data table, dialogs, tabs, toasts, tooltips, icons and file button. The finalists
aren't in extra/data_table, because they're a plot on one axis whose order mustn't be changed. The
table's grid is left out because a billet is checked as a whole in its form, extra/zoomable because the
drawings have no fine detail, and extra/undo because a toast's Undo is enough for a removal.
