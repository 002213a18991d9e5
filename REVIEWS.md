# Reviews

## 2027-01-09, of a5c79b8

### What was tried

All of it was on the built page, in Chromium.

- 150 random plans, of up to 30 activities, 25 totals and 4 tables. A separate reader checked the drawn sheet and guide: one box for each person, exact sums, true flags, no needless cut, the rows' heights and breaks, and that names of real words fit. Fifteen were also printed to PDF. Nothing was wrong.
- With mouse and keys: half-typed activities, Enter and Tab on suggested ages, odd numbers of marks, double clicks, Undo inside a form, and a table of 20 ages by sex with totals. Odd spellings of ages were also given to the code that reads them.
- A file that's opened twice, cut short, empty or starts with a byte order mark. Full storage, two tabs, and a killed browser.
- A search of busy rows for a lower way to break them, which led to bug 2.

No wrong sum or false flag was found. Names in Indian scripts weren't measured.

### Bugs

**1. A replaced plan is lost for good after an edit in another tab, though the page promised that Undo would bring it back.**

- Input: in tab 1, press "Start my own", and add an office and a table. Open the page in tab 2, and choose More, "Load the example". It says "Undo can bring it back until you close or reload this page." Press "Replace it". In tab 1, which now shows the example too, delete "Child diarrhoea visits", and press Undo. Go back to tab 2.
- Right answer: the plan can still be had back, since neither tab was closed or reloaded. Or else the question mustn't promise that, since the coordinator relies on it in choosing not to save a copy.
- What it did: Undo is disabled in both tabs, both show the example, and the plan is nowhere in the browser's storage. Nothing says that it has gone.

**2. A busy row is split between two pages although one page could hold it.**

- Input: press "Start my own", and add an office. Add Fever to Home visits, expecting 1,000 marks, and set the spare room to "Twice as much". Add a table of Fever, "0-4, 5-59", for Female and Male.
- Right answer: one page. A1–A3 are two squares high. A4–A7 need 137, 137, 3 and 100 squares, so they fit on a strip 23 high, in 6, 6, 3 and 5 columns. With the heading, that's 238 mm of the page's 240, and no band is parted. The ticket asks for the lowest way to break a row, and README.md, as reviewed, calls it proved that a row is split "only if it's too high for any page".
- What it did: two pages, in the preview and in print. Page 1 has A1–A3 and A4–A6, and "60+ years" (A7) is alone on page 2. That's the harm which the ticket describes. 900 marks with "under 1, 1-4, 5-59" does the same.
- README.md does say that a strip of several bands stops at 20 squares, but not that this can split a row. It was seen only with 900 marks or more, and twice the room.

### For the owner to decide

1. **A crash or a power cut can silently lose about the last minute's work.** An activity and a table were saved, and Chromium was killed 20 seconds later. It reopened without them, and said nothing. After 75 seconds they were kept. README.md and the page say only that the plan is kept in the browser. Is that acceptable?
2. **Nothing tells a worker to turn over when a row runs on.** With Fever at 400 marks, the usual spare room and a table of "0-4, 5-9, …, 95+" for Female and Male, page 1 stops at A42, and everyone of 70 or more is on page 2. Page 1's foot says only "Page 1 of 2". Should it say that the row continues?
3. **A page can end inside a band.** Have Iron expect 1,000 marks for females of 15-49, with twice the room, and a table of "under 1, 1-4, 5-9, 10-14, 15-49" for Female and Male. Page 1 ends with "15–49 years, Female" (A13), and the Male box of that age is on page 2. Checks doesn't list a parted band or a split row. Should it?
4. **The browser's own Print, while a form is open, prints the form over the sheet.** The page's Print button can't be reached then, so this only wastes paper.
