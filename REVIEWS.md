# Reviews

## 2027-01-09, of a5c79b8

### What was tried

All of it was on the built page, in Chromium.

- 150 random plans, of up to 30 activities, 25 totals and 4 tables. A separate reader checked the drawn sheet and guide: one box for each person, exact sums, true flags, no needless cut, the rows' heights and breaks, and that names of real words fit. Fifteen were also printed to PDF. Nothing was wrong.
- With mouse and keys: half-typed activities, Enter and Tab on suggested ages, odd numbers of marks, double clicks, Undo inside a form, and a table of 20 ages by sex with totals. Odd spellings of ages were also given to the code that reads them.
- A file that's opened twice, cut short, empty or starts with a byte order mark. Full storage, two tabs, and a killed browser.
- A search of busy rows for a lower way to break them, which led to bug 2.

No wrong sum or false flag was found. Names in Indian scripts weren't measured.

### Bugs

**1. A replaced plan is lost for good after an edit in another tab, though the page promised that Undo would bring it back.**

- Input: in tab 1, press "Start my own", and add an office and a table. Open the page in tab 2, and choose More, "Load the example". It says "Undo can bring it back until you close or reload this page." Press "Replace it". In tab 1, which now shows the example too, delete "Child diarrhoea visits", and press Undo. Go back to tab 2.
- Right answer: the plan can still be had back, since neither tab was closed or reloaded. Or else the question mustn't promise that, since the coordinator relies on it in choosing not to save a copy.
- What it did: Undo is disabled in both tabs, both show the example, and the plan is nowhere in the browser's storage. Nothing says that it has gone.

**2. A busy row is split between two pages although one page could hold it.**

- Input: press "Start my own", and add an office. Add Fever to Home visits, expecting 1,000 marks, and set the spare room to "Twice as much". Add a table of Fever, "0-4, 5-59", for Female and Male.
- Right answer: one page. A1–A3 are two squares high. A4–A7 need 137, 137, 3 and 100 squares, so they fit on a strip 23 high, in 6, 6, 3 and 5 columns. With the heading, that's 238 mm of the page's 240, and no band is parted. The ticket asks for the lowest way to break a row, and README.md, as reviewed, calls it proved that a row is split "only if it's too high for any page".
- What it did: two pages, in the preview and in print. Page 1 has A1–A3 and A4–A6, and "60+ years" (A7) is alone on page 2. That's the harm which the ticket describes. 900 marks with "under 1, 1-4, 5-59" does the same.
- README.md does say that a strip of several bands stops at 20 squares, but not that this can split a row. It was seen only with 900 marks or more, and twice the room.

### For the owner to decide

1. **A crash or a power cut can silently lose about the last minute's work.** An activity and a table were saved, and Chromium was killed 20 seconds later. It reopened without them, and said nothing. After 75 seconds they were kept. README.md and the page say only that the plan is kept in the browser. Is that acceptable?
2. **Nothing tells a worker to turn over when a row runs on.** With Fever at 400 marks, the usual spare room and a table of "0-4, 5-9, …, 95+" for Female and Male, page 1 stops at A42, and everyone of 70 or more is on page 2. Page 1's foot says only "Page 1 of 2". Should it say that the row continues?
3. **A page can end inside a band.** Have Iron expect 1,000 marks for females of 15-49, with twice the room, and a table of "under 1, 1-4, 5-9, 10-14, 15-49" for Female and Male. Page 1 ends with "15–49 years, Female" (A13), and the Male box of that age is on page 2. Checks doesn't list a parted band or a split row. Should it?
4. **The browser's own Print, while a form is open, prints the form over the sheet.** The page's Print button can't be reached then, so this only wastes paper.

## 2027-01-09, a second review, of 95591cc

The code is the same as in the review above, so its findings still stand. This one looked elsewhere.

### What was tried

All of it was on the built page, in Chromium.

- About 2,900 random clicks, forms, drags, Undos and Redos, with names such as "typed", "21", `<b>&"` and "बुखार". Nothing panicked. At 341 points the page's words were compared with a fresh load of the saved plan, and none was stale.
- Moving rows by mouse, touch and keys, and Undo during a move. Changing a saved table's columns. Typing Hindi through an input method. Odd ages in Practice. Scrolling through 80 totals and 164 practice results.
- Going Back to a page whose plan has changed, waking a frozen tab, and saving a form whose block another tab deleted. Storage that's blocked or cleared, two unreadable plans in turn, 200 edits, and no network.
- Printing from a phone's screen, in dark mode, on Letter and Legal paper, with a menu or a toast showing, and after a failed save.
- Large plans. With 2,520 totals, opening took 3.5 seconds, and other steps about 2 at most. With 3,360 totals and 40,000 marks on 120 pages, Practice took 11 seconds for a mark, which no real plan should meet.

The sums weren't checked again by a separate reader. Names in Indian scripts still weren't measured, for lack of fonts.

### Bugs

Both are small.

**1. A replaced plan is lost for good after 200 edits, though the page promised that Undo would bring it back.** It's the same promise as in bug 1 above, but this needs no second tab.

- Input: press "Start my own", and add an office. Choose More, "Start an empty plan". It says "Undo can bring it back until you close or reload this page." Press "Replace it". Make 200 edits, such as switching the spare room between "None" and "Twice as much". Press Undo until it stops.
- Right answer: the plan with the office comes back, since the page wasn't closed or reloaded. Or else the question mustn't promise that. Neither the page nor README.md gives a limit.
- What it did: Undo stops at the empty plan, and the office is nowhere in the browser's storage. Nothing says that it has gone.

**2. Once a save has failed, the sheet prints with a blank page at its end.**

- Input: open the example, fill the site's storage, and add an office. The page rightly says "Your changes couldn't be saved on this device." Press "Dismiss", and print the sheet.
- Right answer: one page, as the top bar and "Page 1 of 1" say, and as it printed before the failure.
- What it did: two pages. Sheets of two and three pages gain one too, whether or not the notice was dismissed. It only wastes paper.

### For the owner to decide

1. **A children's activity can get most of its room in the box that no total uses, and still be "ready to print".** Add Weighing, expecting 100 marks, and leave their ages blank. Give it only a table of "under 1, 1-4". The children's two boxes have room for 30 marks each, and "5+ years" has room for 140. So 100 weighings of children won't fit. The activity's form shows this if it's reopened, but Checks finds nothing, and Practice put 93 of its 100 marks in "5+ years". Should Checks say when most of a row's marks are expected where no total counts them?
2. **Clearing the site's data while the page is open takes the plan off the screen too.** It turns into the example at once, with Undo disabled and no notice, so there's no last chance to save a copy. Is that wanted?
3. **A long word in capitals is broken with no hyphen.** The row "NON COMMUNICABLE DISEASE SCREENING" is printed as "NON / COMMUNICABL / E DISEASE / SCREENING", and "MAM/SAM MALNOURISHED CHILD FOLLOW-UP" has a line "D CHILD". Should such a name get the smaller type?
4. **The page can't be opened without a network.** An open tab goes on working, but a reload shows the browser's error, and a copy on disk says that it doesn't run from a file. The kept plan is out of reach until the network is back. Do coordinators need it offline?
