# Reviews

## 2027-01-09, of 9395b32

I found no wrong ranking, fit, seasoning or figure. There's one narrow way to lose an edit, and three
faults in the drawing. Anna, A, B and C are those of TICKET.md's cases.

I tried page tests, and the built site in Chromium:
- fit and seasoning at their edges, years from 1500 to 9999, and sorting them in a far time zone;
- 27 odd CSV files, odd names, an import over a used billet, and a restore by mouse and by keyboard;
- Escape at putting back, choosing another and deleting, seven removals in a row, and 20 random sessions;
- two tabs, a frozen tab, Back, full storage, a damaged save and a killed browser;
- saves in both earlier layouts, with tabs of both earlier builds left open;
- windows from 320 to 1280 pixels wide, and 3,000 finalists, with which no step took over 2 seconds.

### Bugs, worst first

1. **Remove erases another tab's edit unasked, and Undo brings back the older billet.**
   - Input: open A's sheet. Another tab saves A's strip weight as 7.9 g in place of 8.2, and this tab
     hasn't heard yet (`store(…, is_heard: false)` in a page test). Press Remove, and then Undo.
   - Right: the removal is refused, or Undo gives back 7.9 g. README.md says that a step is refused if
     another tab has changed what it rests on.
   - Seen: "Removed A.", and then A with 8.2 g. The 7.9 is gone, without a word. If the other tab had
     renamed A to Z, it says "Removed A." and removes nothing, and Undo lists that billet twice, as A and Z.
   - I saw this only in a page test. A real tab had caught up by the time that I could press Remove, even
     after a freeze or Back, so it will be rare.
2. **On the weight plot, the favorite's label runs off a phone's screen, and over a heading on a desktop.**
   - Input: the ticket's case 8, where the favorite is heavier than every finalist.
   - Right: "your favorite 64.0 g" can be read, and the page fits the window. The bars are read against it.
   - Seen: at 390 and 320 pixels it ends 15 pixels past the window, and the whole page scrolls sideways.
     With the name "Kreisler Guarneri" that's 28 pixels. At 1280, with "MONTAGNANA 1739", the end of
     "64.0 g" and the heading "Weight" are printed on top of one another.
3. **The wood map cuts short a favorite's name of 15 characters.**
   - Input: case 8, with the favorite named "MONTAGNANA 1739" or "GUARNERI DEL GESU".
   - Right: the whole name. The ticket asks that it be readable, and README.md allows a cut only past
     about 25 letters.
   - Seen: both are cut, the first to "MONTAGNANA 1…", even at 1280 pixels with the map empty around it.
     "Anna Magdalena 2004" is shown whole.
4. **At 320 pixels, "Matches the favorite" is printed over the match's weight.**
   - Input: case 1, with Anna open, in a window 320 pixels wide. C is a match.
   - Right: its 64.2 g and 63.3–65.0 can be read, as they can at 360 pixels.
   - Seen: the badge's last letters lie on the first digits of both, and the 63.3 can't be made out.

### For the owner to decide

README.md names the first six. I saw each of them.

- **A killed browser loses what it called saved.** Ten seconds after "Saved A", I killed Chromium. It
  reopened with A's older weight, and no notice.
- **A damaged save can't be got back from the page.** With its last five bytes cut off, the page opens
  empty, and "Back up" downloads that empty workshop. One click on "Viola" removes the warning for good.
  If it's damaged while the page is open, the warning says that the stock is empty, above all its billets.
- **One piece of wood can be promised twice.** Importing "a" beside "A" asks nothing, and with A set aside
  for Anna, "a" heads Ben's list. Also, after a failed save one tab had A set aside for Anna, with its
  warning, while another had A for Ben.
- **A changed digit in a backup is restored without a word.** 8.450 made 8.950 took Ben's B from 88.1 g
  to 91.6 g.
- **Wood marked with this year isn't listed at 0 years.** It says "it will have had its 0 years on Dec 31".
- **A billet with nothing to spare is listed,** at 376 mm for a top of 356 with 10 off each end, though the
  ruler is ±0.5 mm.
- **An import drops the apostrophe of a penciled year,** without asking. The name '07/3 becomes 07/3, and
  the origin '15 Fiemme becomes 15 Fiemme, but the name '98 stays. An export marks cells in the same way.
- **An import doesn't say that a billet it replaces is used.** A row with only a name and a form wiped a
  used billet's readings, after the usual "This replaces all that you have for A."
- **From 896 to 1024 pixels, the overview's Delete is past the table's edge,** and at 920 so is Rename.
  The table has to be scrolled sideways to find them.

README.md's two warnings about tabs of an earlier build are worse than what I saw. Once the new build had
saved, neither old tab replaced the save. Each said that it couldn't read it and couldn't save.

## 2027-01-09, a second review, of 877c77e

The code is as it was for the review above, and I looked where that one didn't. I found no wrong ranking,
fit, seasoning or figure. One warning can go unseen, and the weight plot has two more faults.

I tried the built site in Chromium:
- 14 random stocks of 80 billets, against a model that I wrote apart from the code. The lists agreed, as
  did the order, weights, thicknesses and ranges of 378 finalists and which 134 were matches. No close
  call went unmarked, and the map's numbers stayed apart from 320 to 2560 pixels;
- double clicks, Escape pressed over and over in a form, and Undo while another sheet is open;
- a half-typed setting that meets a preset, the other stock, a reload, and another tab's change or deletion;
- wrong units, a CSV that's cut short or joined to another, ditto marks, and line breaks in a cell;
- the Stock table's search and sorting, and importing twice and restoring 2,000 billets;
- printing, dark mode, high contrast, five other languages, and a browser that blocks storage.

### Bugs, worst first

1. **On a phone or on paper, a favorite that isn't like spruce gives its answers without the warning.**
   - Input: at 390 pixels, import A, B and C, and press "Describe the favorite". Give Anna's figures, but
     with a stiffness of 1.77, which is her 12.2 GPa in millions of psi. Save.
   - Right: "These figures aren't like spruce" shows with the answers, as it does from 896 pixels up.
     README.md says that such figures are ranked with a warning, and every thickness depends on them.
   - Seen: "A would weigh about 32.4 g at 1.50 mm thick", where her real figures give 2.85 mm. The form,
     the shortlist, A's sheet and the overview have no warning, and A can be set aside. It shows only if
     she unfolds the controls. A density of 0.385 goes the same way. A shortlist that's printed from a
     desktop leaves the warning out too, though it's on the screen.
2. **In a high-contrast theme, the weight plot has no uncertainty bars.**
   - Input: the made-up stock, with `forced-colors: active`, light or dark. That's what Windows' contrast
     themes set, and I emulated it in Chromium.
   - Right: each finalist has its bar. SPEC.md asks for a plot of the finalists with their uncertainty.
   - Seen: nine bare dots, under "A bar covers the measuring error." The ranges in figures are still there.
3. **The weight plot's scale runs together on paper, and in some windows.**
   - Input: print the ticket's case 8 on letter paper, upright.
   - Right: 60.5, 61.0 and the rest can be told apart, since the bars are read against them.
   - Seen: "60.561.061.562.062.563.063.564.0". The numbers also touch in windows of 744 and 1120 pixels.

### For the owner to decide

I saw each of these, and README.md names none of them.

- **Ditto marks in a hand-typed CSV lose a billet, and give its readings to another.** Rows E and F each
  have a bare `"` as their origin, and strips of 9.6 and 7.9 g. Nothing is asked, F isn't imported, and E
  heads Anna's list at 60.2 g, on F's strip. E's own row ends up in its origin. By CSV's rules that's one
  quoted cell, so I don't count it as a bug.
- **Made-up billets can get into My stock unasked.** The page opens on the made-up stock, and says that an
  export shows the columns to use. That export, with a row of her own added, put all 15 invented billets
  in My stock, where nothing marks them.
- **The overview and the Stock table don't warn of a billet that's unlike spruce.** A billet like A, but with its
  pitch an octave high at 386 Hz, shows on the overview as a plain 38.9 g and 1.80 mm once it's set aside.
- **Nothing questions the favorite's width or thickness.** A width of 20.8 for 208 makes A 616.8 g, and a
  thickness of 28 for 2.8 makes it 28.50 mm, in a top whose arch is 15.5 mm. Neither has a warning.
- **One heavy finalist shrinks the other bars to less than their dots.** Add a billet of 81.3 g to case 1.
  At 768 and 1152 pixels, the bars of A, B and C are under 14 pixels long, which is the dot with its rim.
- **A long name pushes the favorite's weight off its label on the weight plot.** At 1280 pixels it reads
  "Guarneri del Gesù Lord Wilto…", with no "64.0 g".
- **"Nothing was imported" stays after the mended file has gone in,** until she closes it. It outlasts the
  message that says that the import worked.
