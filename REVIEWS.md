# Reviews

## 2027-01-09, of 9395b32

I found no wrong ranking, fit, seasoning or figure. There's one narrow way to lose an edit, and three
faults in the drawing. Anna, A, B and C are those of TICKET.md's cases.

I tried page tests, and the built site in Chromium:
- fit and seasoning at their edges, years from 1500 to 9999, and sorting them in a far time zone;
- 27 odd CSV files, odd names, an import over a used billet, and a restore by mouse and by keyboard;
- Escape at putting back, choosing another and deleting, seven removals in a row, and 20 random sessions;
- two tabs, a frozen tab, Back, full storage, a damaged save and a killed browser;
- saves in both earlier layouts, with tabs of both earlier builds left open;
- windows from 320 to 1280 pixels wide, and 3,000 finalists, with which no step took over 2 seconds.

### Bugs, worst first

1. **Remove erases another tab's edit unasked, and Undo brings back the older billet.**
   - Input: open A's sheet. Another tab saves A's strip weight as 7.9 g in place of 8.2, and this tab
     hasn't heard yet (`store(…, is_heard: false)` in a page test). Press Remove, and then Undo.
   - Right: the removal is refused, or Undo gives back 7.9 g. README.md says that a step is refused if
     another tab has changed what it rests on.
   - Seen: "Removed A.", and then A with 8.2 g. The 7.9 is gone, without a word. If the other tab had
     renamed A to Z, it says "Removed A." and removes nothing, and Undo lists that billet twice, as A and Z.
   - I saw this only in a page test. A real tab had caught up by the time that I could press Remove, even
     after a freeze or Back, so it will be rare.
2. **On the weight plot, the favorite's label runs off a phone's screen, and over a heading on a desktop.**
   - Input: the ticket's case 8, where the favorite is heavier than every finalist.
   - Right: "your favorite 64.0 g" can be read, and the page fits the window. The bars are read against it.
   - Seen: at 390 and 320 pixels it ends 15 pixels past the window, and the whole page scrolls sideways.
     With the name "Kreisler Guarneri" that's 28 pixels. At 1280, with "MONTAGNANA 1739", the end of
     "64.0 g" and the heading "Weight" are printed on top of one another.
3. **The wood map cuts short a favorite's name of 15 characters.**
   - Input: case 8, with the favorite named "MONTAGNANA 1739" or "GUARNERI DEL GESU".
   - Right: the whole name. The ticket asks that it be readable, and README.md allows a cut only past
     about 25 letters.
   - Seen: both are cut, the first to "MONTAGNANA 1…", even at 1280 pixels with the map empty around it.
     "Anna Magdalena 2004" is shown whole.
4. **At 320 pixels, "Matches the favorite" is printed over the match's weight.**
   - Input: case 1, with Anna open, in a window 320 pixels wide. C is a match.
   - Right: its 64.2 g and 63.3–65.0 can be read, as they can at 360 pixels.
   - Seen: the badge's last letters lie on the first digits of both, and the 63.3 can't be made out.

### For the owner to decide

README.md names the first six. I saw each of them.

- **A killed browser loses what it called saved.** Ten seconds after "Saved A", I killed Chromium. It
  reopened with A's older weight, and no notice.
- **A damaged save can't be got back from the page.** With its last five bytes cut off, the page opens
  empty, and "Back up" downloads that empty workshop. One click on "Viola" removes the warning for good.
  If it's damaged while the page is open, the warning says that the stock is empty, above all its billets.
- **One piece of wood can be promised twice.** Importing "a" beside "A" asks nothing, and with A set aside
  for Anna, "a" heads Ben's list. Also, after a failed save one tab had A set aside for Anna, with its
  warning, while another had A for Ben.
- **A changed digit in a backup is restored without a word.** 8.450 made 8.950 took Ben's B from 88.1 g
  to 91.6 g.
- **Wood marked with this year isn't listed at 0 years.** It says "it will have had its 0 years on Dec 31".
- **A billet with nothing to spare is listed,** at 376 mm for a top of 356 with 10 off each end, though the
  ruler is ±0.5 mm.
- **An import drops the apostrophe of a penciled year,** without asking. The name '07/3 becomes 07/3, and
  the origin '15 Fiemme becomes 15 Fiemme, but the name '98 stays. An export marks cells in the same way.
- **An import doesn't say that a billet it replaces is used.** A row with only a name and a form wiped a
  used billet's readings, after the usual "This replaces all that you have for A."
- **From 896 to 1024 pixels, the overview's Delete is past the table's edge,** and at 920 so is Rename.
  The table has to be scrolled sideways to find them.

README.md's two warnings about tabs of an earlier build are worse than what I saw. Once the new build had
saved, neither old tab replaced the save. Each said that it couldn't read it and couldn't save.
