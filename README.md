# Violin Wood Shortlist

This web page helps a violin maker choose spruce for a top. You describe the top of a favorite
instrument, and measure a test strip from each billet on your shelves. The page works out what each
billet's top would weigh once it's thinned to the favorite's stiffness, and lists the lightest first.
It has no server, and keeps your data in the browser.

## Rank your own wood

Run `stet run` in this folder, and open http://127.0.0.1:8080. The page starts on a made-up stock that
you can play with. This example ranks five billets of your own.

1. Save these lines as billets.csv. Each row has a billet's form (wedge, pair or one_piece), when it was
   cut, its size, and the size, weight and ringing pitch of its strip.

   ```csv
   name,form,cut_on,length_mm,width_mm,thick_edge_mm,thin_edge_mm,strip_length_mm,strip_width_mm,strip_thickness_mm,strip_weight_g,strip_pitch_hz
   A,wedge,2012,450,130,50,25,300,25,3,8.2,193
   B,wedge,2015-01-01,450,130,50,25,300,25,3,8.7,193
   C,wedge,2020,450,130,50,25,300,25,3,8.9,193
   D,wedge,2012,370,130,50,25,300,25,3,8,193
   E,wedge,2012,450,130,50,25,300,25,3,8.4,
   ```

2. Press **My stock**, open **Stock**, press **Import to My stock**, and choose the file.
3. Open **Shortlist**, and press **Describe the favorite**. Give its top a length of 356 mm, a width of
   208 mm, a thickness of 2.8 mm and a weight of 64 g.
4. Choose **I know its density and stiffness**, enter 385 kg/m³ and 12.2 GPa, and press **Save**.

The page shows this shortlist. The ranges in brackets cover the errors of your measuring tools.

| Billet | Top's weight       | Top's thickness     | What the page says                             |
|--------|--------------------|---------------------|------------------------------------------------|
| A      | 61.7 g (60.9–62.5) | 2.85 mm (2.78–2.93) | Clear of the others                            |
| B      | 64.2 g (63.3–65.0) | 2.79 mm (2.72–2.87) | Matches the favorite, Too close to call with C |
| C      | 65.1 g (64.3–66.0) | 2.77 mm (2.70–2.85) | Too close to call with B                       |
| D      |                    |                     | Too short: it trims to 350 mm, and needs 356.  |
| E      |                    |                     | Not measured: ringing pitch.                   |

So A makes the lightest top, B could be the very wood of your favorite, and D and E are left out.

The outline, seasoning, trimming and tool errors start at usual values, which you can change at the
side. **Add billet** enters a billet without a file. Click a billet's name to open its sheet, which draws
the top on it and can set it aside. **Instruments** shows each instrument with its billets, **Stock**
has the export and the backup, and **How it works** has the formulas and says how to tap a strip.

## The rules, proved or only tested

In short, it's proved that a listed billet fits and has seasoned, that the order and the close calls
follow from the ranges, that nothing missing is filled in, and that no step promises a billet twice. The
formulas, the reading of files, the browser's storage, and all drawing and wording are only tested.

A rule under **Proved** holds for every input, and one under **Only tested** has been tried on examples.
It's only tested that the page hands a proved rule the right values, such as today's date, the open
instrument's settings and the billet as you saw it, and that no readings make an estimate crash.

### Which billets are listed

**Proved**

- A billet is listed only if the top fits after trimming, in length, in width, and in height at every
  place across its taper. The arch needs its full height over the middle quarter of the top's width, and
  a straight slope from there to the rim. For a fuller arch, enter a greater height.
- It's listed only if it has seasoned for the full number of years, with at least 365 days for each.
  Wood cut on February 29 waits for March 1. A year alone counts from its December 31, so the wood has
  had its time whichever day it was cut on.
- It's listed only if it has all nine measurements and a date, even at 0 years.
- A billet that passes those checks is left out only if it's used, it's spoken for by another
  instrument, there's no favorite to match, or a reading on its strip is no larger than its tool's error.
- There's no favorite to match until all of its figures are in, and each reading on its offcut is larger
  than its tool's error.
- Each billet is either listed or left out, once, and the lightest top comes first.
- A billet that's left out always has a reason, and each reason and heading is true. Being spoken for or
  used comes first, and every missing measurement is named.

**Only tested**

- A billet's other faults are all named too, and it's called spoken for or used for the right instrument.

### Figures, close calls and matches

**Proved**

- Each range of density, stiffness, thickness and weight holds the figure that the formulas give for the
  strip as it really is, however the tools err within their limits. The thickness allows for errors on
  the favorite's offcut too, and the other three ranges don't.
- Two finalists are too close to call just when their weight ranges overlap or touch. Any other pair
  keeps its order, wherever in their ranges the real weights lie.
- A finalist whose strip is of the same wood as the favorite's offcut is always a match. The billets to
  mark are exactly the matches among the finalists, and "None is a match" comes only when there's none.
- Each estimate names just those of its two woods, the favorite's and the billet's, that are unlike spruce.

The proofs of ranges and of the same wood cover strips that, errors and all, are within 10–2000 × 1–200 ×
0.1–100 mm, 0.1–1000 g and 10–10,000 Hz, and a favorite within limits as generous. Beyond those, a range
is proved only for readings that are all off by their tools' full errors.

**Checked on every call**

- A range's ends are in order, and no plot rules out a match. A match's density, stiffness and weight
  ranges overlap those of the favorite's offcut, or hold its typed figures.

**Only tested**

- The formulas agree with worked examples, and so does the cube root that the proof trusts. Density and
  stiffness both come from the strip. Two tops are equally stiff when stiffness × thickness³ is the same,
  and weight is scaled from the favorite's real top.
- A range is no wider than the tools' worst case, rounded outward to the place that's printed. The
  favorite's top and any typed density and stiffness are taken as exact.
- A favorite with an offcut shows the ranges that its strip would get as a billet, on its card and both
  plots. A note says by what percentage that strip's error could move every weight.
- A billet is a match only if its strip and the favorite's could be of one wood. Against typed figures,
  it's a match just when one set of errors on its strip gives both. Each match is marked on its row and
  its sheet. If there's none, the nearest billet is named.
- Wood is unlike spruce if it's outside 250–650 kg/m³, or sound runs along it outside 3,500–7,200 m/s.
  It's still saved and ranked, but a top from it always has a warning of which wood is in doubt, on a
  phone and on paper too. A form warns once it has a whole strip, or both density and stiffness.

### What you enter

**Proved**

- A blank field or CSV cell is never read as a number.
- The billet's and the favorite's forms accept every valid number and keep it exactly. An import keeps
  the number in each cell, and the fit and the estimate are made from those numbers.
- A mistake stops the favorite's save, even under the source that isn't chosen.
- A cutting date is a full date or a year alone, as in 2015-12-31 or 2015. Each one from 1500 on is kept
  as it was typed, and anything else but a blank is refused. A date in an older save reads as that date.

**Only tested**

- A good CSV file is split into the right cells and columns. Numbers and dates come back unchanged
  through a form, a reload and an export.
- An import asks before it replaces a billet, or skips a column whose heading is unknown or that has
  entries and no heading. It asks before it reads 1.200 as 1.2, unless the file has a plain decimal point
  elsewhere and no decimal comma. In a file or a form, 1,200 is refused.
- A stray quotation mark, such as a ditto mark, can join lines into one row and lose a billet. So if any
  cell runs over several lines, even a heading, the import names the lines and asks. A yes reads them as
  one row, and a no imports nothing.
- The favorite's form keeps what you typed for the other source. A mistake there shows below the other
  fields, and your choice of source stands.
- A form asks before its entries are thrown away by Cancel, Escape, a reload or closing the tab.

### Instruments and their billets

**Proved**

- A workshop has at least one instrument, and their names differ. Each has its own favorite, outline and
  seasoning, which a change to another leaves alone.
- Only a billet that qualifies can be set aside. No billet is set aside for two instruments, and no
  instrument has two. It's never listed for another instrument.
- A billet that's set aside can be marked as used, and is then listed for none. The billets found as used
  for an instrument are just those that went into it, and they keep a deleted instrument's last name.
- A billet that's set aside or used stays in the stock, and stays so through edits, renames and imports.
  Putting it back, choosing another or deleting its instrument frees only that billet, and deleting
  leaves used billets used. The page takes those steps, a restore or a reset only after a yes.
- A save or a backup is refused if it has no instrument, two of one name, two billets set aside for one,
  or a billet that's set aside or used and isn't in its stock.

**Only tested**

- Each of those questions names the right billet. Marking as used doesn't ask, and both it and
  "Put back" work whichever instrument is open.
- A billet that stops qualifying stays set aside, with a warning. A used billet follows its instrument's
  renames, and the overview names it there without figures.
- An instrument's name can't be blank. Billets, trimming and tool errors are shared by all instruments.
- A new instrument has the usual outline and seasoning, or is a copy of another as that stands at the
  save. One that's started from a used billet takes that billet's strip as its favorite's offcut, and the
  favorite is named after the instrument that the billet went into.
- Instruments are shown in the order that they were added. Each tab starts at the first, and keeps its own
  choice through a reload. If that one goes, the first opens with a notice, and a form that was open for
  it can't be saved.

### Keeping your work

**Proved**

- Saving, removing or importing billets never loses or changes another billet, an instrument or a setting.
  A billet that's as you saw it, and is neither set aside nor used, can always be removed.
- A step is refused if another tab has changed what it rests on, and a refused step changes nothing.
  That covers saving a billet or the favorite, importing, removing, setting aside, marking as used,
  putting back, renaming or deleting an instrument, and restoring. It doesn't cover changing a setting or
  resetting the made-up stock.
- A restore gives back exactly the workshop that was backed up, provided that it passes the restore's check
  for bad entries, such as a date before 1500.

**Only tested**

- A refused step says why, and a refused removal offers no Undo. A form asks before it saves over a newer
  billet or favorite, and then replaces all of it.
- The made-up stock is kept apart from My stock, and has no backup.
- "Back up" downloads all of My stock, saved or not, and every workshop made on the page can be restored.
  "Restore" replaces My stock whole, whichever stock is showing. It refuses a file that's damaged or has
  lost a field.
- Older saves and backups still open. A save from before there were instruments gets one, "Instrument 1".
- Nothing is called saved unless the browser stored it. If its storage is full, the change stays on the
  page, a warning shows until a save works, and the browser asks before the page is closed.

### The plots and the table

**Only tested,** in windows from 320 pixels wide

- No text on the weight plot covers other text or leaves its card, on paper either. The favorite's label
  is centered on its line, but stops at the scale's ends. Its name may be shortened, but never its weight.
  A row names its first few close calls, and counts the rest.
- Each number on a scale stands at its true place. Where they have no room, every second one is left out
  until the rest are a digit's width apart, and two always stay.
- On the map, the first twelve numbers and the favorite's name never cover one another, though they may
  cover a later finalist's dot. A number with no room stands nearby, hollow, with a line to its true place.
- Past the first twelve, only a match keeps its bars. With an offcut, the map boxes each cross, since a
  match's bars can miss the favorite's though their ranges overlap.
- The Stock table sorts a year ahead of that year's full dates.

## Limits

Stet's pages are experimental, and this one has only been tried in Chromium. No test listens to the pitch
that it plays, and a reload stands in for a closed tab.

**Saving**

- A browser that's killed can lose its last minute of saves. If two tabs save within a few milliseconds,
  one save can be lost.
- A tab that's still running an older version of the page may not be able to read a newer save. It then
  says so, shows an empty stock, and can't save. Your save is left as it was, so reload that tab.
- A tab whose save failed can't save again once another tab has saved. It tells you to back up and
  export, reload, and then restore or import. Until then, another tab can promise the billet that it has
  set aside.
- A damaged save is reported, and the page starts empty, as does a backup that's made then. At the next
  change the report goes, and the text moves to the storage key "own workshop.unread", which only the
  browser's developer tools can reach. If it's damaged while the page is open, the report calls the stock
  empty though the billets still show.
- A backup has no checksum, so a changed digit is restored without a word. A CSV holds only the billets.

**Entering and importing**

- A billet's own sizes are taken as exact, so one with nothing to spare is listed. The trimming is your
  margin. A wedge that's split to a point, with a thin edge of 0, is refused.
- Wood that's marked with this year alone isn't listed until December 31, even at 0 years.
- Nothing questions the favorite's width or thickness, and in a form 1.200 is always 1.2.
- "VF-03" and "vf-03" are two names, as are names whose accents are encoded differently. So an import can
  double a billet, which can then be promised twice. The same goes for instruments' names.
- An export of the made-up stock imports into My stock like any other file.
- An import drops the apostrophe of '07/3, and doesn't say that a billet it replaces is used.
  "Nothing was imported" stays after a later import has worked.

**What's shown**

- A high-contrast theme shows no bars on the weight plot, and one far heavier finalist shrinks the other
  bars to about their dots.
- The map cuts the favorite's name short past about 25 letters, or at 15 if they're capitals.
- The Stock table doesn't mark wood unlike spruce.
- A billet's sheet is always for the open instrument, even when it's opened from another's row on the
  overview.
- At about 920 pixels, the overview has to be scrolled sideways to reach Rename and Delete. Delete alone
  is past its edge up to about 1024.

## For programmers

    stet run --watch                  # serves the page, and rebuilds it as you edit
    stet prove --thorough
    stet test --thorough --scripts
    stet release                      # writes the site to site/dist

In site/src, rules/ has the rules and their claims, bench.stet the page's state, drawing/ the geometry of
the pictures, and views/ the screens. The claims on asking first are in app.stet. In rules/, workshop.stet
has every step that changes what's saved, quantities.stet has each figure's unit and decimal places, and
true_figures.stet is all proof. Page tests share views/helpers.tests, and app.tests runs the example above.

The page uses Stet's look, data table, dialogs, tabs, toasts, tooltips, icons and file button. It leaves
these parts out:

- The finalists aren't in extra/data_table, because they're a plot on one axis whose order mustn't change.
  The table's grid isn't used, because a billet is checked as a whole in its form.
- The drawings have no fine detail for extra/zoomable, and a toast's Undo does in place of extra/undo.
- The instruments are only a few names, so a plain select does in place of widgets/menus or a combobox.
- The map's numbers aren't placed by widgets/floating, which can't keep a dozen labels off one another.
- The cutting date is a text field with no calendar, since a date field can't hold a year alone.
- The storage's own notice of a failed save is replaced, since it can be dismissed and can't try again.
