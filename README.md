# Village Tally Sheet Builder

Village health workers in India report the same work to several offices, each with its own age groups. This page works backward from the totals that those offices want to one paper tally sheet, with the fewest age bands that serve them all, so that each activity takes one mark. It prints the sheet, which has no place for a person's name, and a guide to adding it up.

It has no server. The plan is kept in the browser, and can be saved to a file. It's written in Stet, whose pages are experimental, and has been tried only in Chromium.

    stet run --watch    # serves it at http://127.0.0.1:8080, and needs Node 22.15 or later
    stet prove          # proves the claims
    stet test           # runs the tests, which need Chromium
    stet test --scripts # also prints to PDF and reads that back, which needs Python 3
    stet release        # writes the site to site/dist

## Using it

It opens with a made-up example. Change that, or press **Start my own**.

1. **Totals.** Add each office, and the totals on its form. Enter takes an activity's name just as it's typed, and longer names can be picked from the list. Type ages as the form does: `under 5`, `6-59 months`, `10-19`, `60+`. Wherever ages are typed, `>=60` and `≥60` mean `60+`. The page says exactly whom that takes in, and what it does to the sheet. Where the form has a table of ages by sex, press **Add a table** and copy it in one go.
2. **Blocks.** Drag activities into blocks for visits, meetings and supplies. Say what the worker knows in each block, and how many marks to expect.
3. **Age bands** shows which total needs each cut.
4. **Checks** lists the totals that can't be obtained, with the reason and any remedy, the totals that add unlike things, the rows that are short of room, the rows that no total uses, and any rows that look alike.
5. **Practice** puts made-up marks on the sheet and fills in the guide. Printed from there, they're a worked example, and each page says so.

Print the sheet and the guide on A4. Every page of both carries an edition number that's worked out from what the boxes mean (their headings, rows and labels, and what a mark stands for), so that a worker can tell when her guide is for another sheet. Beside each edition, the guide also has its guide code, which tells a corrected guide from the old one.

Printing while a form is open, or while the notice of a failed save is showing, wastes paper. The form is printed over the sheet, and the notice adds a blank page, even once it's dismissed.

## Keeping your work

Press **Save a copy** to keep a plan for good, since the browser can lose it.

- **Undo goes back only 200 steps.** It forgets them if you close or reload the page, or change the plan in another tab. The page says so before it replaces your plan.
- **A crash or a power cut can lose the last minute's work,** with no notice.
- **Clearing the site's data loses the plan,** even while the page is open.
- **Opening the page needs a network.** A tab that's already open goes on working without one.

## Tables

A table has a name, an office, activities and what the office wants, as a total does, and:

- **One to twenty age groups,** separated by commas or new lines. They're listed youngest first, and can start and stop at any age. Groups that overlap or leave a gap are refused, and the form names the youngest such pair and the ages at stake.
- **An ending,** which is "3–6 includes 6" unless you choose "3–6 stops at 6". `under 5`, `60+`, `3-<6` and single ages mean the same under both. The form says if the other ending would fit, and never chooses it for you.
- **Columns:** one, or Female and Male, or those and Other sex. A table of Female and Male leaves other sexes out, and its form and the guide say so.
- **With totals,** which adds a Total row if there are several groups, and a Total column if there are several columns. A Total cell takes in just the people of its row or column.

Each cell is a total, Total cells too, and is cut, added up, flagged and counted like any other. A table comes after its office's single totals, and is changed or deleted whole. Its flagged cells are one finding in Checks, and it gets the note on counting twice and the warning of unlike things once, if any cell earns them.

The guide prints the grid, with its rows headed as they were typed. A Total cell says "Add across", or "Add down" in the Total row, if every cell that it would add has a sum, and is otherwise printed like any other. A row splits only if it's longer than a page, and later pages repeat the table's name and column headings.

## Rows that are short of room

Marks that are expected for everyone, with all ages and any sex, are spread over all of a row's boxes. If they're really for children, most of the room can go to a box that no total uses. So Checks adds up a row's marks for everyone, and the printed room, at five marks a square, in those of its boxes that some sum uses. If there's such a box, and the room is less than the marks, it lists the row and asks whom the marks are for. The plan then isn't called ready to print. No box is resized.

The page can't know whom you meant, so the rule has limits. It ignores lines that give ages or a sex, even wrong ones. It adds the boxes together, so one of them can still fill up. And it lists a row whose marks really are for everyone. To clear that, give them on two lines, such as `under 5` and `5+`.

## Where the sheet breaks

**A row breaks between its age bands,** so that a band's boxes are side by side on one strip. Of the ways to do that, the sheet takes the lowest, and then the one that shares out the boxes most evenly. Any strip can be as high as a page allows, which is 27 squares. Each strip after a row's first says "continued".

**A row that would run past the foot of a page starts at the top of the next,** under its block's heading. The rest of the earlier page is left blank, and no later row is brought forward. A row that just fits stays where it is.

Every box still has to have room for its marks, on a page that isn't overfull. So there are two exceptions:

- **A band that's too large for any strip** is parted, in as few places as it can be. That takes hundreds of marks for one sex of one age.
- **A row that's higher than a page** starts at the top of one too, and runs on to the next, under its block's heading again. Later rows follow it there if they fit. The foot of each page whose last row runs on says "The last row continues on page 2.", with the next page's number. Checks doesn't list it.

## The rules that it keeps

These are **proved** for every plan, in site/src/rules. A "total" here is also each cell of a table.

- **One box.** For each activity on the sheet, a person of any age and sex belongs in exactly one box. That's so across the whole sheet, and so within each block. (`tally.boxes`)
- **Exact or flagged.** Every total gets one line, under its own office. That line either flags it, or lists boxes that hold each thing it counts once and nothing else. However the month goes, the marks in those boxes add up to the true count. (`tally.tally`, `tally.each_total_is_listed_once`, `tally.each_table_is_listed_once`, `tally.marks_add_up`)
- **One cell.** Totals aside, everyone within a table's ages and sexes is in exactly one of its cells, and nobody else is in any. (`age_groups.AgeGroups`, `tables.each_person_has_one_cell`)
- **Across and down.** Where a Total cell is to be added across or down, each cell to be added has a sum. Between them, they count each thing that the Total cell does once, and nothing else. (`adding.adds_each_thing_once`)
- **One name, one box.** No two boxes have the same name, and each box in a sum is on the paper. (`tally.boxes`, `paper.paper_keeps_the_rules`)
- **No false flags.** A total is flagged just when it asks how many different people were seen, or counts an activity that's off the sheet, or turns on an age or a sex that the worker doesn't know in that block. It gets every reason that's true, and no other. (`obstacles.obstacles`, `tally.tally`)
- **Complete checks.** Checks lists each flagged total, each office with no totals and each row that no total counts, and none of those wrongly. A table's flagged cells are listed together, once. (`checks.flags_are_complete`, `checks.table_flags_are_complete`, `checks.findings`)
- **Short of room.** Checks lists a row as short of room just when the rule above says so, once, and with the right two figures. So a plan with no findings has no such row. (`checks.findings`, `checks.ready_means_room`)
- **Counting twice.** A total earns the note that a visit can count twice just when it has a sum and counts two or more activities in blocks of visits. The note's activities are just those, once each. (`cautions.counted_twice`)
- **Unlike things.** A total earns the warning that it adds unlike things, such as visits and items given, just when it has a sum and its activities' blocks differ in what a mark stands for. The warning's kinds are just those that it adds. Checks lists each such total once, or its table once if it's a cell. (`cautions.mixed_kinds`, `checks.findings`)
- **No needless cut.** An activity's ages are split where its totals start and stop, and nowhere else, so no fewer bands would do. Two people of one age have different boxes only if one of its totals counts one of them and not the other. Flagged totals have no say in either. (`tally.boxes`, `tally.no_fewer_bands_serve`)
- **No guessing.** No box turns on months, years or sex where its block says that the worker doesn't know them. That its label doesn't ask for them is only tested. (`tally.boxes`)
- **On paper.** Each box is laid out once, in its own activity's row, under its own block's heading on the same page. No strip is wider than the page, and no page is empty or overfull. (`paper.pages`, `strips.Strip`)
- **Whole bands.** A band is parted between strips only if its boxes wouldn't fit side by side even on a strip as high as a page. That a band's boxes come one after another is only tested. (`paper.pages`, `strips.lay_out`)
- **Whole rows.** A row's strips follow each other, and all but the first are marked as continued. No other way of breaking a row between its bands would be lower, and a row is split between pages only if no such way fits on one. It then starts at the top of one. A page ends only where the next row, or the next strip of a split row, wouldn't fit. (`paper.pages`)
- **Room.** A box has at least enough squares for the marks that it expects, and the spare room. Between them, an activity's boxes expect at least all of its marks. If one box takes in everyone on a line of "Marks to expect", it expects all of that line's marks. (`paper.pages`, `sizing.no_mark_is_lost`, `sizing.expected_marks`)
- **No crash.** Working out the boxes, sums and pages never crashes, short of running out of memory or stack. (`tally.tally`, `paper.pages`)
- **Nothing dangles.** No edit leaves a total or a table without its office or one of its activities, or gives two activities names that differ only in case or in spaces at their ends. (`plan.Plan`)
- **An edit changes only what it's for.** Adding, changing, moving or deleting something leaves the rest of the plan as it was, except that an office takes its own totals and tables with it, and a block leaves its activities off the sheet. That goes for saving the forms for a total, a table and an activity too, so long as the random id of a new activity isn't in use. (`plan.Plan`'s methods, `drafts.put_total`, `drafts.put_table`, `drafts.ActivityDraft.put_in`)

The proofs stop short in three ways.

- **"Whole bands" and "Whole rows" take the room that each box asks for as given.** That it asks for no more than it needs is only tested.
- **They don't see the paper.** They know a box by its ages and sexes, and not by the words on it. They know a page by the millimetres in `paper` and `strips`, and not by the style sheets.
- **They don't see the screen or the browser's storage.** No proof covers which edit a button makes, that a form saves the names, activities and marks that were typed, Undo, or how the page keeps the plan, passes it to these functions and draws their answers.

These are **checked as the page runs**.

- A file, and the plan that the browser kept, have to meet the rules under "Nothing dangles" and have no unknown key, or they aren't opened.
- A saved table's groups are read again as the form reads them, and have to fit.
- A file, the kept plan and the forms also refuse two activities whose names differ only in how an accent or a dot was typed.
- The forms refuse names that differ only in their spaces, in invisible characters or in the kind of quote or dash. A saved plan that has such a pair is still opened, and the checks list both rows. Two spellings of a word, such as "Diarrhea" and "Diarrhoea", are two activities.

These are **only tested**.

- That a label says whom its box is for. Every range of ages that a box can have is read back, by a reader that shares nothing with the page's.
- Reading typed ages and names, that a total counts just the activities that were typed, that the forms accept what's valid, and the wording of the reasons, the note and the warning.
- That a table gives the same boxes, sums and flags as its cells entered singly, on generated tables.
- Reading a table's groups under each ending, that groups which fit are accepted, which pair a refusal names, and the hint about the other ending.
- A table's headings and notes, and that a Total cell says "Add across" or "Add down" wherever it can.
- The edition number. It has six digits, so about one change in a million would leave it the same.
- The guide code, against what the guide prints for 37 plans, 19 of which have a table. About one change in three million would leave it the same.
- That what the page saves opens again as the same plan, and that it doesn't once any one key is misspelt.
- That a row's breaks part the fewest bands, are the lowest even where they have to part one, and then are the most even. On generated rows, they're compared with every other way to break them. That boxes keep their order on the sheet.
- That a page says that its last row continues just when it does, on generated sheets and in print.
- Which lines of "Marks to expect" are for everyone.
- Which totals say "Needs a block", and that the list of suggested ages never covers the sentence that explains them.
- That an estimate which spans several boxes is shared among them by their ages and sexes, with little to spare.
- The remedies, the diagram of bands, the practice month and Undo. That Undo brings back a replaced plan, except as the question warns.
- That a tab doesn't undo another's work, even if it was frozen while that was done. If two tabs save the same total, activity or block, the later one wins.
- All that the page draws and saves. Page tests read it back, and compare each printed page with its layout.
- That words fit on paper, in a font of Arial's widths. Every shape of label is measured in its narrowest box. Names are measured only in English. test/print_names.py draws hundreds of rows' names, and sees that no word is cut and that each name has the right type.
- Page breaks. test/print.py prints a large plan to PDF. The sheet has to break as its preview does. In the guide, each page has to name its office, edition and guide code, and a sum may be split only if it's longer than a page. Each page with practice figures has to say that they're made up. test/print_tables.py prints the largest table, forty small ones, and a row that's longer than a page. No other row may split, and each page has to repeat the table's name and column headings. test/print_breaks.py prints sheets with a row that moves to the next page, a band that fills one, a row that only just fits on one, and a row that's higher than one.

## Choices that the brief left open

- Each activity has its own bands, so a cut that only diarrhoea needs doesn't split fever. A band is an unbroken run of ages, and is cut for every sex alike. So it's the bands that are fewest, and then the boxes in each band: totals for females of 10–19 and 20–49 also give two "Male / other" boxes, and the row still reads as one run of ages.
- A visit for two activities gets a mark in each one's row, and each page with a block of visits says so. A total that has a sum, and counts two or more activities in blocks of visits, has a note in its form and in the guide, which names them and says that such a visit counts twice. That isn't a finding in Checks.
- A total can add unlike things, such as visits and items given, and keeps its sum and its cuts. If it has a sum, its form and Checks warn of that, and the plan isn't called ready to print.
- The guide has a code of its own, of five capital consonants. It follows the edition, the offices' headings, the totals' lines, all that's printed of each table, and their order, and nothing else. The sheet doesn't carry it, so correcting a sum wastes no printed sheets.
- A total that's held up only by activities that aren't in a block is listed as "Needs a block". Checks and the guide flag it like any other.
- A table reopens with its groups just as they were typed, in their order. A saved table keeps only that text and its ending, and makes the plan unreadable if the form would refuse them.
- A row says "before turning 6 years" only where the ending made it stop there. "3-<6" and "under 6" say so themselves, and are printed alike under both endings.
- In the guide, a cell's last blank is headed "Answer", since "Total" heads a row and a column there.
- Where a block knows no ages, and some of a table's cells need years and others months, Checks offers both remedies, once each.
- A total that's impossible splits nothing.
- Ages are in completed months, and a range includes both ends: "10–19 years" lasts until the 20th birthday, unless it's in a table whose ending says otherwise. Days and weeks are refused, so a 42-day newborn period needs an activity of its own. So are "up to 5", "<=5", "≤5", "above 60", ">60" and "6 months to 5", which can be read two ways.
- A total can ask for a sex too, and then only the bands that it takes in are split. There's always a box for people who are neither female nor male.
- Marks have no names, so a count of different people is always flagged.
- An activity can expect up to 1,000 marks a month, which takes a box of 20 squares by 20 with the most spare room. A name can have up to 70 characters, in any script, and a run of spaces in it becomes one. The page's own words are in English.
- In a row's name, an ordinary English word of up to 15 letters stays whole. The name gets the smaller type if it has more than 36 characters, or a word that's too wide for the usual type. Words that are joined by a sign, as in "PREGNANT/LACTATING", are parted there if they don't fit on one line. The limit for other words is 28.5 mm in the smaller type, counting any bracket or quote that opens them: about 16 capitals, 20 small letters or 12 W's. A wider word is cut with no hyphen. So is a word in another script that's too wide for its line, since only Latin letters are measured.
- No name in an Indian script has been measured, for lack of fonts, so look at the preview. A row's name made of several very wide words, such as "WWWWW WWWWW …", spills from its place. Sizing a row by its name would cost paper.
- A saved plan can't be read if it has a key that the page doesn't know, at any depth, or two activities of one name. Nor can one that was edited to have `null` for a list, or `25.0` for 25. A key that's left out takes its default, if it has one.
- If the plan that the browser kept can't be read, the page says so and shows the example. The next change moves the old text to `plan.unread` in the browser's storage.

## The code

site/src/rules has plain functions and their claims, with the longest proofs in its folder proofs. The files in site/src have the state, and site/src/views has what's drawn. Tests lie beside what they test, apart from the scripts in test/.

The page uses Stet's look, data table, sortable board, divider, undo, file button, icons, dialogs, toasts, tabs, menus, combobox and shortcuts. It leaves these:

- **extra/data_table, on paper.** The sheet and the guide are printed forms that are measured in millimetres, with nothing to sort or scroll.
- **extra/panes,** apart from its divider. Panes are cut off in print, and a phone shows one side at a time.
- **extra/zoomable.** The preview is what gets printed, and runs to several pages that need to scroll. The divider enlarges it.
- **The combobox's own input, for ages.** Its list would cover the sentence below it. That field uses the widget's list and keys, hung from the field and the sentence together.
- **widgets/range_slider.** Ages run from single months to decades, and are quicker to copy from a form than to slide to.
- **widgets/tooltips.** Hints are written out on the page, where a phone shows them too.
