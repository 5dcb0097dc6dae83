# Violin Wood Shortlist

A web page that ranks a violin maker's spruce by what each top would weigh, once it's thinned to the
stiffness of a favorite instrument's top. It has no server, and keeps its data in the browser. It's
written in Stet, whose pages are experimental, and it has only been tried in Chromium.

It opens on a made-up stock. For real wood, choose **My stock**, describe the favorite, and add each
billet's size, its cutting date or year, and the size, weight and ringing pitch of a test strip.
**Stock** also imports and exports CSV, and has the backup. Choose the instrument and set its outline
and seasoning at the side. Click a billet to see the top drawn on it, and to set it aside.
**Instruments** shows each one with its billets. **How it works** has the formulas, and what they leave
out.

    stet run --watch                  # serves it at http://127.0.0.1:8080
    stet prove --thorough
    stet test --thorough --scripts
    stet release                      # writes the site to site/dist

## Cutting dates

- A cutting date is a full date or a year alone, written as 2015-12-31 or 2015, in the form and in the
  CSV's cut_on column. Anything else is refused, as is anything before 1500. A year stays a year.
- **A year alone seasons from its December 31,** so that the wood has had its full time whichever day it
  was cut on. The ticket didn't say. So wood of this year isn't listed until then, even at 0 years.
- The form's field is plain text, with no calendar, since the browser's date field can't hold a year alone.
- The Stock table sorts a year ahead of that year's full dates.

## Instruments, their billets, and backups

- A workshop has one or more instruments, with different names that aren't blank. Each has its own
  favorite, outline and seasoning. Billets, trimming and tool errors are shared. Each tab has its own
  open instrument. A workshop from before there were instruments opens with one, "Instrument 1".
- A finalist can be set aside for the open instrument, which has one such billet at most. For the others
  it's "Spoken for", ahead of any other reason. If it stops qualifying, it stays set aside, with a
  warning.
- A billet that's set aside can be marked as used. It's then left out for every instrument, under the
  name of the one that it went into, and its strip can start a new instrument's favorite. The overview
  names it beside that instrument, without figures.
- A billet that's set aside or used can't be removed, and stays so through edits, renames and imports.
  Only these free it, and each asks first: "Put back", choosing another billet in its place, deleting its
  instrument (which leaves used billets used), a restore, and a reset of the made-up stock.
- If another tab has changed what a step rests on, the step is refused, with the reason.
- "Back up" downloads all of My stock, saved or not, and "Restore" replaces it whole. A file that's
  damaged, or that breaks one of the page's rules, is refused. The made-up stock has no backup.

## Limits

- **A CSV holds only the billets.** A backup holds the rest too. It has no checksum, so an edit that
  leaves it whole and breaks no rule, such as a changed digit, is restored as it stands.
- **A stray quotation mark in a CSV, such as a ditto mark, can join several lines into one row,** which loses
  billets or gives one another's measurements. The file can't show what was meant. So if any cell runs over
  more than one line, even a heading or one in a column that isn't read, the import names the lines and asks
  first. A no imports nothing, and a yes reads those lines as one row.
- **Reload any tab that was opened before there were instruments.** It can't read the new save, and its
  next change would replace that with a workshop of one instrument. The newer text is kept, as below.
- **Reload any tab that was opened before a year alone was allowed,** too. It can't read a save or a backup
  that has one, and its next change would replace that save in the same way.
- **A browser that's killed can lose its last minute of saves.**
- **A tab whose save failed can't save again once another tab has saved.** It says to back up and export,
  reload, and then restore or import. Until then, what it has set aside is known to that tab alone.
- **A damaged save is reported, and the page starts empty.** At the next change the report goes, and the
  text moves to the storage key "own workshop.unread", which only the browser's developer tools can reach.
- **A billet's own sizes are taken as exact,** so one with nothing to spare is listed. The trimming is
  the margin for the ruler.
- **"VF-03" and "vf-03" are two billets,** as are names whose accents are encoded differently, so an
  import can double a billet. "Anna" and "anna" are two instruments in the same way.
- **In a form, a point is always a decimal point,** so 1.200 is 1.2.

## The rules, and what's proved

The proofs are about the functions in site/src/rules, but for those in app.stet on asking first. Three
gaps apply to every rule:

- What's drawn, and all wording, is only tested.
- So is handing those functions the right values, such as today's date, the open instrument's settings,
  and the version of a billet that she saw.
- A proof says nothing of a call that panics. That no readings make an estimate panic is only tested, and
  that a range's ends are in order is checked at run time.

### The shortlist

- **A billet is listed only if the top fits after trimming.** That's proved for the length, the width,
  and the arch at every place across a tapered billet, for the arch's shape given below.
- **It's listed only if it has seasoned for the full time.** It's proved that the anniversary has
  come, and that it has had at least 365 days for each year. For a year alone, both hold whichever day
  of that year it was cut on.
- **The list is complete and in order.** It's proved that the lightest estimate comes first, and that
  each billet is either listed or left out, once. It's proved that one which fits, has seasoned and is
  fully measured is left out only if it's spoken for or used, there's no favorite to match, or a reading
  on its strip is no larger than its tool's error.
- **The reason for leaving a billet out is true.** It's proved that there's always a reason, that each
  reason and its heading are true, figures and dates included, and that every missing measurement is
  named. It's proved that being spoken for or used comes first. Which of those two it's called, and for
  which instrument, is only tested, as is that every other fault is named too.
- **A range holds the true figure,** which is what the page's formulas give for the strip's real sizes,
  weight and pitch. That's proved of density, stiffness, thickness and weight, for any errors on the
  billet's strip that are within the tools' limits. For the thickness, the favorite's strip may be off too.
  - A weight range takes the favorite's strip as read. The percentage by which that strip could move it
    is only tested.
  - The formulas are only tested, against worked examples. So are the library's cube root, which the
    proof trusts, and that a range is no wider than it need be.
  - The proof covers strips that, errors and all, are within 10–2000 × 1–200 × 0.1–100 mm, 0.1–1000 g and
    10–10,000 Hz, and a favorite within limits as generous (true_figures.stet). Beyond those, it's proved
    only for readings that are all off by their tools' full errors.
- **Overlapping ranges are too close to call.** It's proved that a finalist is too close to call with
  exactly those whose weight ranges overlap or touch its own, and that any other pair keeps its order
  wherever in their ranges the real weights lie. It's proved that allowing for the favorite's strip
  changes no billet's weight, density or stiffness range. The page names the first few and counts the rest.
- **A billet is a match just when its strip and the favorite's could be of the same wood,** given the
  tools' errors on each. Against typed figures, one set of errors on its strip has to give both figures.
  It's proved that two strips of the same wood are always a match, within the limits above. It's proved
  that the billets to mark are exactly the matches, and that "None is a match" comes only when there's
  none. That no other wood is called a match is only tested, as are matching typed figures and finding
  the nearest billet.
- **A top that comes from wood unlike spruce is never shown without a warning,** which says whether the
  favorite or the billet is in doubt. It's proved that each estimate names just those of its two woods that
  are unlike spruce. What counts as spruce is only tested. So is that the warning stands with the figures
  in the verdict, on each row of the weight plot and the overview, and on the sheet, on a desktop, on a
  phone and on paper.
- **On the weight plot, no text covers other text or leaves its card,** in any window from 320 pixels wide or
  on paper. That's only tested, at the widths where the layout changes, as is that each number on the scale
  stands at its true place.
- **No plot rules out a match.** Its density, stiffness and weight ranges overlap those of the favorite's
  strip, or hold the favorite's figures if they were typed. That's checked on every call.

### What she enters

- **Nothing missing is filled in.** It's proved that a listed billet has all nine measurements and a
  date, and that a blank field or CSV cell is never read as a number. It's proved that there's nothing to
  match until all of the favorite's figures are in, and each reading on its offcut is larger than its
  tool's error. Keeping the made-up workshop apart from her own is only tested.
- **The number that's typed is the number that's used.** It's proved that the billet's and the favorite's
  forms accept every valid number and keep it exactly, and that any unreadable entry stops the favorite's
  save, even in a field that's hidden. It's proved that an imported row keeps the number in each cell, and
  that the fit and the estimate are made from those numbers. Splitting a file into cells, finding the
  lines that are joined, knowing its columns, accepting a good file, spotting a comma or a point that could
  mean thousands, and writing a number back to a form or a file are only tested.
- **A year alone comes back as that year alone.** It's proved that every year and full date from 1500 on
  is accepted and kept as it was typed, and that anything else but a blank is refused. It's proved that a
  backup keeps a year, as below, and that a date that was saved before years were allowed reads as the same
  date. The trip through the form's field, a reload and an exported file is only tested, as is the sorting.

### Instruments and their billets

- **No billet is set aside for two instruments, and no instrument has two.** It's proved that no step
  breaks that, and a save or a backup that does is refused. The same goes for having at least one
  instrument, for their names differing, and for a billet that's set aside or used being in the stock.
  That a name isn't blank is checked whenever one is made or read.
- **A billet stays set aside or used until she agrees otherwise.** It's proved that it stays so through a
  rename, an edit and an import, and can't be removed. It's proved that putting back, choosing another and
  deleting an instrument each free only the one billet, and that used billets keep a deleted instrument's
  last name. It's proved that the page takes those steps, a restore and a reset only after a yes. That the
  question names the right billet is only tested.
- **It's never listed for another instrument,** and a used one is listed for none. That's proved of the
  shortlist, from which the close calls, the matches and the nearest are taken. It's also proved that only
  a billet that qualifies can be set aside, and that the billets found as used for an instrument are just
  those that went into it.
- **Changing one instrument leaves the others alone.** That's proved of their names, favorites, outlines
  and seasoning. What a new one starts with, including a used billet's strip, is only tested.

### Keeping her work

- **A restore gives back exactly what was backed up.** That's proved of any workshop that passes the
  restore's own check for bad entries, such as a date before 1500. That every workshop made on the page
  passes that check is only tested, as are the download, refusing a damaged file, and opening older saves
  and backups.
- **Saving, removing or importing billets never loses or changes another.** That's proved of the stock,
  as is that an import replaces only the billets that it was allowed to. It's proved that they leave the
  instruments and the settings alone. That an import asks first is only tested.
- **One tab doesn't erase another's work unasked.** It's proved that a form or an import replaces a billet
  or the favorite only if that's still as she saw it. The same is proved of what's changed by setting
  aside, marking as used, putting back, renaming or deleting an instrument, and restoring. It's proved
  that a billet is removed just when it's still as she saw it, and is neither set aside nor used, and that
  a refused step changes nothing. Asking before a form saves over a newer version is only tested, as is
  that a refused removal offers no Undo.
  - Changing a setting and resetting the made-up stock make no such check.
  - A browser has no lock on its storage, so one of two saves within a few milliseconds can be lost.
- **A form asks before its entries are thrown away,** at Cancel, Escape, a reload or a closed tab. That's
  only tested, with a reload standing in for the closed tab.
- **Nothing is called saved unless the browser stored it.** If its storage is full, the change stays on
  the page, where My stock can still be backed up. A warning shows until a save works, and the browser
  asks before the page is closed. All of that is only tested.

Page tests read back the figures, plots and drawings, and go through the forms, the files, saving and
two tabs at once. They press the button that plays a pitch, but nothing checks the sound.

## Where the brief was silent

- Density and stiffness both come from the strip. Tops match when stiffness × thickness³ is the same,
  and weight is scaled from the favorite's real top.
- The lightest top ranks first. The billet most like the favorite's wood is named beside it.
- A range is the worst case of the tools' errors, rounded outward. Those apply to the favorite's offcut
  too, but her top's sizes, thickness and weight are exact, as are a density and stiffness that are typed.
- With an offcut, her card, her bars on the map and her band on the weight plot show the ranges that it
  would get as a billet. The map then boxes each cross, since a match's bars can miss hers though their
  ranges overlap. Past the first twelve finalists, only a match keeps its bars.
- The favorite's label on the weight plot is centered on its dashed line, but stops at the ends of the scale.
  Its name is shortened if it has to be, and never its weight.
- Where a plot's scale has no room for all its numbers, every second one is left out until the rest are a
  digit's width apart. Two always stay. That goes for the map's densities too.
- On the map, the first twelve numbers and the favorite's name never cover one another. A number that has
  no room on its point stands nearby, hollow, with a line to a dot at the true place. They may cover a
  later finalist's dot, and a name of more than about 25 letters is cut short, or of 15 if they're
  capitals. That's all only tested, in windows from 320 pixels wide.
- Each match is marked on its row and its sheet. A billet that isn't listed is never one.
- The arch needs its full height over the middle quarter of the top's width, and a straight slope from
  there to the rim. A fuller arch needs a greater height entered.
- Seasoning is in whole years. Wood cut on February 29 waits for March 1 in other years. A billet with
  no date isn't listed even at 0 years, and dates before 1500 are refused as typing mistakes.
- Wood is unlike spruce if it's outside 250–650 kg/m³, or sound runs along it outside 3,500–7,200 m/s. It's
  still saved and ranked. The favorite's form warns of typed figures once both are in.
- The outline, trimming and tool errors start at usual values, which can all be changed at the side.
- Saving over a newer billet or favorite replaces all of it. Two tabs' edits aren't merged.
- The favorite's form keeps what was typed for the source that isn't chosen. A mistake there stops the
  save, and its field appears below the others, with the choice of source left as it was.
- An import asks before it skips a column whose heading is unknown, or that has entries and no heading.
- An import asks before it reads 1.200 as 1.2, unless the sheet has a plain decimal point elsewhere and
  no decimal comma. 1,200 is refused, there and in a form.
- Instruments are shown in the order that they were added. A new tab opens the first, and a reload keeps
  the one that was open. If that one goes, the first opens, with a notice, and a form that was open for
  it can't be saved.
- A copy is of the instrument as it stands at the save. One that's started from a used billet has the
  usual outline and seasoning, and its favorite is named after the instrument that the billet went into.
- Marking as used doesn't ask, and can be done whichever instrument is open, as can "Put back". A used
  billet follows its instrument's renames. Its other reasons, like a spoken-for billet's, come after.
- "Back up" shows only with My stock. "Restore" shows with either, and always replaces My stock. It's
  refused if another tab changes anything while it's asking, or if a field has dropped out of the file.

## The code

In site/src, rules/ has the rules, bench.stet the page's state, drawing/ the geometry of the pictures,
and views/ the screens. rules/true_figures.stet is all proof, and never runs.

It uses Stet's look, data table, dialogs, tabs, toasts, tooltips, icons and file button. The finalists
aren't in extra/data_table, because they're a plot on one axis whose order mustn't be changed. The
table's grid is left out because a billet is checked as a whole in its form, extra/zoomable because the
drawings have no fine detail, and extra/undo because a toast's Undo is enough for a removal. The
instrument is chosen with a plain select, since its options are only names and few, so it needs neither
widgets/menus nor a combobox. The map's numbers aren't placed by widgets/floating, which keeps one popup in
the window, and not a dozen labels off one another. The storage's own notice of a failed save is replaced, since it can be
dismissed and has no way to try again.
