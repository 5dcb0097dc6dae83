# Violin Wood Shortlist

A web page that ranks a violin maker's spruce by what each top would weigh, once it's thinned to the
stiffness of a favorite instrument's top. It has no server, and keeps its data in the browser. It's
written in Stet, whose pages are experimental, and it has only been tried in Chromium.

It opens on a made-up stock. For real wood, choose **My stock**, describe the favorite, and add each
billet's size, its cutting date or year, and the size, weight and ringing pitch of a test strip.
**Stock** also imports and exports CSV, and has the backup. Choose the instrument and set its outline
and seasoning at the side. Click a billet to see the top drawn on it, and to set it aside.
**Instruments** shows each one with its billets. **How it works** has the formulas, and what they leave
out.

    stet run --watch                  # serves it at http://127.0.0.1:8080
    stet prove --thorough
    stet test --thorough --scripts
    stet release                      # writes the site to site/dist

## Cutting dates

- A cutting date is a full date or a year alone, written as 2015-12-31 or 2015, in the form and in the
  CSV's cut_on column. Anything else is refused, as is anything before 1500. A year stays a year.
- **A year alone seasons from its December 31,** so that the wood has had its full time whichever day it
  was cut on. The ticket didn't say. So wood of this year isn't listed until then, even at 0 years.
- The form's field is plain text, with no calendar, since the browser's date field can't hold a year alone.
- The Stock table sorts a year ahead of that year's full dates.

## Instruments, their billets, and backups

- A workshop has one or more instruments, with different names that aren't blank. Each has its own
  favorite, outline and seasoning. Billets, trimming and tool errors are shared. Each tab has its own
  open instrument. A workshop from before there were instruments opens with one, "Instrument 1".
- A finalist can be set aside for the open instrument, which has one such billet at most. For the others
  it's "Spoken for", ahead of any other reason. If it stops qualifying, it stays set aside, with a
  warning.
- A billet that's set aside can be marked as used. It's then left out for every instrument, under the
  name of the one that it went into, and its strip can start a new instrument's favorite. The overview
  names it beside that instrument, without figures.
- A billet that's set aside or used can't be removed, and stays so through edits, renames and imports.
  Only these free it, and each asks first: "Put back", choosing another billet in its place, deleting its
  instrument (which leaves used billets used), a restore, and a reset of the made-up stock.
- If another tab has changed what a step rests on, the step is refused, with the reason.
- "Back up" downloads all of My stock, saved or not, and "Restore" replaces it whole. A file that's
  damaged, or that breaks one of the page's rules, is refused. The made-up stock has no backup.

## Limits

- **A CSV holds only the billets.** A backup holds the rest too. It has no checksum, so an edit that
  leaves it whole and breaks no rule, such as a changed digit, is restored as it stands.
- **Reload any tab that was opened before there were instruments.** It can't read the new save, and its
  next change would replace that with a workshop of one instrument. The newer text is kept, as below.
- **Reload any tab that was opened before a year alone was allowed,** too. It can't read a save or a backup
  that has one, and its next change would replace that save in the same way.
- **A browser that's killed can lose its last minute of saves.**
- **A tab whose save failed can't save again once another tab has saved.** It says to back up and export,
  reload, and then restore or import. Until then, what it has set aside is known to that tab alone.
- **A damaged save is reported, and the page starts empty.** At the next change the report goes, and the
  text moves to the storage key "own workshop.unread", which only the browser's developer tools can reach.
- **A billet's own sizes are taken as exact,** so one with nothing to spare is listed. The trimming is
  the margin for the ruler.
- **"VF-03" and "vf-03" are two billets,** as are names whose accents are encoded differently, so an
  import can double a billet. "Anna" and "anna" are two instruments in the same way.
- **In a form, a point is always a decimal point,** so 1.200 is 1.2.

## The rules, and what's proved

The claims are in site/src/rules, but for those in app.stet on asking first. They're about those
functions, and not about what's drawn, or about which values the page passes to them. They also say
nothing of a call that panics. That no readings make an estimate panic is only tested, and that a
range's ends are in order is checked at run time.

- **A billet is listed only if the top fits after trimming.** That's proved for the length, the width,
  and the arch at every place across a tapered billet, for the arch's shape given below.
- **It's listed only if it has seasoned for the full time.** It's proved that the anniversary has
  come, and that it has had at least 365 days for each year. For a year alone, both are proved of every
  day in that year. Finding today's date is only tested.
- **A year alone comes back as that year alone.** It's proved that the reader which the form and the import
  share accepts every year and full date from 1500 on, refuses anything else but a blank, and keeps what
  it would write back just as it was typed. It's proved that a backup keeps it, as below, and that the text
  of a date from before there were years alone reads as that same date. The trip through the form's field,
  a reload and an exported file is only tested, as are opening older saves and backups, and the sorting.
- **Nothing missing is filled in.** It's proved that a listed billet has all nine measurements and a
  date, that a blank field or CSV cell is never read as a number, and that the favorite gives nothing
  to match until all of its figures are in, or while a reading on its offcut is no larger than its
  tool's error. It's proved that the readings named for that are just those. Keeping the made-up
  workshop apart from your own is only tested.
- **The number that's typed is the number that's used.** It's proved that both forms accept every valid
  number and keep it exactly, that an unreadable entry under either of the favorite's sources stops its
  save, that a CSV row keeps the number in each measurement's cell, and that the fit, the estimate and
  the favorite are made from those numbers. Showing the field at fault, splitting a file into cells,
  spotting a comma or a point that could mean thousands, and writing a number back to a form or a file
  are only tested.
- **A range holds the true figure.** That's proved of density, stiffness, thickness and weight, for any
  errors in the billet's strip that are within the tools' limits, and after the range is rounded
  outward. For the thickness it's proved with any such errors in the favorite's strip as well. A weight
  range takes her strip as read, and the percentage by which that could move it is only tested.
  "True" means what the page's formulas give for the strips' real sizes, and the formulas are only
  tested, against worked examples.
  The proof takes the library's cube root on trust, which is tested. It covers strips that, errors and
  all, are within 10–2000 × 1–200 × 0.1–100 mm, 0.1–1000 g and 10–10,000 Hz, and a favorite within
  limits as generous (true_figures.stet). Beyond those it's proved only for errors in the billet's strip
  that are all at their limits, against each end of her stiffness range, and tested for the rest. That a
  range is no wider than it need be is only tested.
- **Overlapping ranges are too close to call.** It's proved that the names given as a finalist's rivals
  are exactly those whose weight ranges overlap or touch its own, and that the order of any other pair
  holds wherever in their ranges the real weights lie. It's also proved that allowing for the favorite's
  strip changes no weight, density or stiffness range. The page names the first few and counts the rest.
- **A billet is a match just when some one wood is allowed by both strips,** each with its own set of
  errors. Against typed figures, one set of errors on the billet's strip has to give both. It's proved
  that two strips of the same wood, each read within the tools' errors, are always a match, on the same
  terms as the ranges above. It's proved that the names to mark are exactly the matches, and that "None
  is a match" is said only if no finalist passes the check for one. That nothing else passes the check,
  that a billet of her typed figures does, and which billet is nearest, are only tested.
- **No plot rules out a match.** Its density, stiffness and weight ranges overlap those of her strip,
  or hold her figures if they were typed. That's checked on every call, as part of being a match.
- **The list is complete and in order.** It's proved that the lightest estimate comes first, and that
  each billet is either listed or left out, once. It's also proved that one which meets the rules is
  listed just when it's free or is this instrument's, there's a favorite, and each of its strip's
  readings is larger than its tool's error.
- **The reason for leaving a billet out is true.** It's proved that there's always a reason, that each
  one is true, with its figures and its date, that so is the heading that it's under, and that every
  missing measurement is named. Being spoken for or used is proved to come first. That every other fault
  is named too, the instrument that's named, and the wording, are only tested.
- **No billet is set aside for two instruments, and no instrument has two.** That's proved of every
  workshop that the page can hold, whether it comes from a step, a save or a backup. So is that there's
  an instrument, that their names differ, and that a tie's billet is in the stock. That a name isn't
  blank is checked whenever one is made or read.
- **A billet stays set aside or used until she agrees otherwise.** It's proved that a tie follows a
  rename, outlasts an edit and an import, and stops a removal. It's proved that putting back, choosing
  another and deleting an instrument each free only the billet that the step names, and that used billets
  keep a deleted instrument's last name. It's proved that the page takes those steps, a restore and a
  reset only after a yes. That the question names the right billet is only tested.
- **It's never listed for another instrument,** and a used one is listed for none. That's proved of the
  shortlist, from which the rivals, the matches and the nearest are taken. It's also proved that only a
  billet that qualifies can be set aside, and that the billets found as used for an instrument are just
  those that went into it. The marks, the warning and the overview are only tested.
- **A restore gives back exactly what was backed up.** It's proved that a backup is accepted and reads
  back as the very same workshop, if it has nothing that the forms and the import refuse, such as a
  date before 1500. That they let nothing of the kind in is only tested, as are the download, the
  refusal of a damaged file, and opening a workshop from before there were instruments.
- **Changing one instrument leaves the others alone.** That's proved of their names, favorites, outlines
  and seasoning. What a new one starts with is only tested, but for the strip that it takes from a billet.
- **Saving, removing or importing billets never loses or changes another.** That's proved of the stock,
  as is that an import replaces only the billets that it was allowed to. It's proved that they leave the
  instruments and the settings alone. That the page asks first is only tested.
- **A form or an import doesn't erase another tab's work unasked.** It's proved that a billet or the
  favorite is replaced only if it's still the version that the save names. That the page names the one
  that the maker saw, and asks before it saves over a newer one, is only tested. A browser has no lock
  on its storage, so one of two saves within a few milliseconds can still be lost.
- **Nor does any other step.** It's proved that a refused step changes nothing, and that setting aside,
  marking as used, putting back, renaming, deleting and restoring go through only if the billet, tie,
  name, instrument or workshop is still as the step says. That it says what she saw is only tested.
- **A form asks before its entries are thrown away,** at Cancel, Escape, a reload or a closed tab. That's
  only tested, with a reload standing in for the closed tab.
- **Nothing is called saved unless the browser stored it.** If its storage is full, the change stays on
  the page, where My stock can still be backed up. A warning shows until a save works, and the browser
  asks before the page is closed. All of that is only tested.

Page tests read back the figures, plots and drawings, and go through the forms, the files, saving and
two tabs at once. They press the button that plays a pitch, but nothing checks the sound.

## Where the brief was silent

- Density and stiffness both come from the strip. Tops match when stiffness × thickness³ is the same,
  and weight is scaled from the favorite's real top.
- The lightest top ranks first. The billet most like the favorite's wood is named beside it.
- A range is the worst case of the tools' errors, rounded outward. Those apply to the favorite's offcut
  too, but her top's sizes, thickness and weight are exact, as are a density and stiffness that are typed.
- With an offcut, her card, her bars on the map and her band on the weight plot show the ranges that it
  would get as a billet. The map then boxes each cross, since a match's bars can miss hers though their
  ranges overlap. Past the first twelve finalists, only a match keeps its bars.
- On the map, the first twelve numbers and the favorite's name never cover one another. A number that has
  no room on its point stands nearby, hollow, with a line to a dot at the true place. They may cover a
  later finalist's dot, and a name of more than about 25 letters is cut short. That's all only tested, in
  windows from 320 pixels wide.
- Each match is marked on its row and its sheet. A billet that isn't listed is never one.
- The arch needs its full height over the middle quarter of the top's width, and a straight slope from
  there to the rim. A fuller arch needs a greater height entered.
- Seasoning is in whole years. Wood cut on February 29 waits for March 1 in other years. A billet with
  no date isn't listed even at 0 years, and dates before 1500 are refused as typing mistakes.
- Figures that aren't like spruce are ranked, with a warning.
- The outline, trimming and tool errors start at usual values, which can all be changed at the side.
- Saving over a newer billet or favorite replaces all of it. Two tabs' edits aren't merged.
- The favorite's form keeps what was typed for the source that isn't chosen. A mistake there stops the
  save, and its field appears below the others, with the choice of source left as it was.
- An import asks before it skips a column whose heading is unknown, or that has entries and no heading.
- An import asks before it reads 1.200 as 1.2, unless the sheet has a plain decimal point elsewhere and
  no decimal comma. 1,200 is refused, there and in a form.
- Instruments are shown in the order that they were added. A new tab opens the first, and a reload keeps
  the one that was open. If that one goes, the first opens, with a notice, and a form that was open for
  it can't be saved.
- A copy is of the instrument as it stands at the save. One that's started from a used billet has the
  usual outline and seasoning, and its favorite is named after the instrument that the billet went into.
- Marking as used doesn't ask, and can be done whichever instrument is open, as can "Put back". A used
  billet follows its instrument's renames. Its other reasons, like a spoken-for billet's, come after.
- "Back up" shows only with My stock. "Restore" shows with either, and always replaces My stock. It's
  refused if another tab changes anything while it's asking, or if a field has dropped out of the file.

## The code

In site/src, rules/ has the rules, bench.stet the page's state, drawing/ the geometry of the pictures,
and views/ the screens. rules/true_figures.stet is all proof, and never runs.

It uses Stet's look, data table, dialogs, tabs, toasts, tooltips, icons and file button. The finalists
aren't in extra/data_table, because they're a plot on one axis whose order mustn't be changed. The
table's grid is left out because a billet is checked as a whole in its form, extra/zoomable because the
drawings have no fine detail, and extra/undo because a toast's Undo is enough for a removal. The
instrument is chosen with a plain select, since its options are only names and few, so it needs neither
widgets/menus nor a combobox. The map's numbers aren't placed by widgets/floating, which keeps one popup in
the window, and not a dozen labels off one another. The storage's own notice of a failed save is replaced, since it can be
dismissed and has no way to try again.
