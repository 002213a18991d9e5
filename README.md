# Village Tally Sheet Builder

Village health workers in India report the same work to several offices, each with its own age groups. This page works backward from the totals that those offices want to one paper tally sheet, on which each activity takes one mark. It prints the sheet, which has no place for a person's name, and a guide to adding it up.

The page has no server, and its own words are in English. It's written in Stet, whose pages are experimental, and has been tried only in Chromium.

## Make a sheet

Run `stet run --watch`, which needs Node 22.15 or later, and open http://127.0.0.1:8080. The page begins with a made-up plan that you can change. To start from nothing instead, suppose that a clinic wants coughs under 5, and a school wants them from 3 to 14.

1. Press "Start my own".
2. Press "Add an office", type `Clinic`, and press Enter.
3. Press its "Add a total". Type the name `Coughs for the Clinic`. Under "Activities to count", type `Cough` and press Enter. Type the ages `under 5`, and press "Save".
4. Add the office `School` in the same way, with the total `Coughs for the School`, of `Cough`, for the ages `3-14`.
5. Both totals say "Needs a block". Open Checks, and press "Put it in Home visits".

The sheet now has one row, with four boxes:

| | A1 | A2 | A3 | A4 |
|-|-|-|-|-|
| Cough | Under 3 years | 3–4 years | 5–14 years | 15+ years |

"Adding-up guide" shows the two sums, so one mark for a child of four reaches both offices:

    Coughs for the Clinic    A1 + A2 = Total
    Coughs for the School    A2 + A3 = Total

Checks says that the plan is ready to print. Use A4 paper, and press "Print guide" there, or "Print sheet" under "Tally sheet".

The page has three more steps. In Blocks, you drag activities into blocks for visits, meetings and supplies, and say what the worker knows in each block and how many marks to expect. Age bands shows which total needs each cut. Practice puts made-up marks on the sheet and fills in the guide. Printed from there, they're a worked example, and each page says so.

## The rules

A rule that begins with a name in bold is proved for every plan. A "total" is also each cell of a table, and a "row" of the sheet is all the boxes of one activity.

### Ages

Type ages as the office's form does, such as `under 5`, `6-59 months`, `10-19` or `60+`. The page says exactly whom that takes in, and what it does to the sheet. Ages are in completed months, and a range includes both ends, so "10–19 years" lasts until the 20th birthday. Wherever ages are typed, `>=60` and `≥60` mean `60+`.

Days and weeks are refused, so a 42-day newborn period needs an activity of its own. The page also refuses "up to 5", "<=5", "≤5", "above 60", ">60" and "6 months to 5", which can be read two ways.

### Names

A name can have up to 70 characters, in any script, and a run of spaces in it becomes one. In a total's form, Enter takes an activity's name just as it's typed, and longer names can be picked from the list.

The forms refuse an activity's name if it differs from another's only in case, spaces, invisible characters, the kind of quote or dash, or how an accent or a dot was typed. Two spellings, such as "Diarrhea" and "Diarrhoea", are two activities.

On the sheet, a row's name gets the smaller type if it has more than 36 characters, or a word that's too wide for the usual type. An ordinary English word of up to 15 letters stays whole, and joined words such as "PREGNANT/LACTATING" part at the sign if they don't fit on one line. There are three limits:

- A word that's wider than 28.5 mm in the smaller type, counting any bracket or quote that opens it, is cut with no hyphen. That's about 16 capitals, 20 small letters or 12 W's.
- Only Latin letters are measured, so a word in another script is cut if it's too wide for its line. No name in an Indian script has been measured, for lack of fonts, so look at the preview.
- A name of several very wide words, such as "WWWWW WWWWW …", spills from its place, since sizing a row by its name would cost paper.

### Tables

Where an office's form has a table of ages by sex, press "Add a table" and copy it in one go. A table has a name, an office, activities and what the office wants, as a total does. It comes after its office's single totals, and is changed or deleted whole. Each cell, Total cells too, is cut, added up, flagged and counted like any total.

- A table has one to twenty age groups, separated by commas or new lines, which can start and stop at any age. They're listed youngest first, and reopen just as they were typed. Groups that overlap or leave a gap are refused, and the form names the youngest such pair and the ages at stake.
- Its ending is "3–6 includes 6" unless you choose "3–6 stops at 6". `under 5`, `60+`, `3-<6` and single ages mean the same under both. The form says if the other ending would fit, and never chooses it for you.
- It has one column, or Female and Male, or those and Other sex. A table of Female and Male leaves other sexes out, and its form and the guide say so.
- "With totals" adds a Total row if there are several groups, and a Total column if there are several columns. A Total cell takes in just the people of its row or column.
- **One cell.** Totals aside, everyone within a table's ages and sexes is in exactly one of its cells, and nobody else is in any.

The guide prints the grid, with its rows headed as they were typed. A heading adds "before turning 6 years" only where the ending made it stop there. A cell's last blank is headed "Answer", since "Total" heads a row and a column. A Total cell says "Add across", or "Add down" in the Total row, wherever the next rule allows, and is otherwise printed like any other.

- **Across and down.** Where a Total cell is to be added across or down, each cell to be added has a sum. Between them, they count each thing that the Total cell does once, and nothing else.

### Boxes and sums

- **One box.** For each activity on the sheet, a person of any age and sex belongs in exactly one box. That's so across the whole sheet, and so within each block.
- **One name, one box.** No two boxes have the same name, and each box in a sum is on the paper.
- **Exact or flagged.** Every total gets one line, under its own office. That line either flags it, or lists boxes that hold each thing it counts once and nothing else. However the month goes, their marks add up to the true count.
- **No needless cut.** An activity's ages are split where its totals start and stop, and nowhere else, so no fewer bands would do. Two people of one age have different boxes only if one of its totals counts one of them and not the other. Flagged totals have no say in either.
- **No guessing.** No box turns on months, years or sex where its block says that the worker doesn't know them.

So a cut that only diarrhoea needs doesn't split fever, and a total for one sex splits only the bands that it takes in. People who are neither female nor male always have a box. A band is an unbroken run of ages, and is cut for every sex alike. The bands are made fewest first, and then the boxes in each band, so totals for females of 10–19 and 20–49 also give two "Male / other" boxes.

### Flags and warnings

- **No false flags.** A total is flagged just when it asks how many different people were seen (marks have no names), or counts an activity that's off the sheet, or turns on an age or a sex that the worker doesn't know in that block. It gets every reason that's true, and no other.
- **Complete checks.** Checks lists each flagged total, each office with no totals and each row that no total counts, and none of those wrongly. A table's flagged cells are listed together, once.
- **Unlike things.** A total earns the warning that it adds unlike things, such as visits and items given, just when it has a sum and its activities' blocks differ in what a mark stands for. The warning's kinds are just those that it adds. Checks lists each such total once, or its table once if it's a cell.
- **Counting twice.** A total earns the note that a visit can count twice just when it has a sum and counts two or more activities in blocks of visits. The note's activities are just those, once each.

Checks gives each flag's reasons and any remedies. If some of a table's cells need years and others months, it offers both, once each. A total that's held up only by activities that aren't in a block says "Needs a block" in Totals, and is flagged like any other in Checks and the guide. A plan isn't called ready to print while Checks lists anything.

A total that adds unlike things keeps its sum and its cuts, and its form has the warning too. The note on counting twice is in the form and the guide, and isn't listed in Checks. It's there because a visit for two activities gets a mark in each one's row, as each page with a block of visits says. A table gets the note and the warning once, if any cell earns them.

### Room for marks

A square holds five marks. An activity can expect up to 1,000 marks a month, which takes a box of 20 squares by 20 with the most spare room. A line of marks that spans several boxes is shared among them by their ages and sexes, with little to spare.

- **Room.** A box has at least enough squares for the marks that it expects, and the spare room. Between them, an activity's boxes expect at least all of its marks. If one box takes in everyone on a line of "Marks to expect", it expects all of that line's marks.
- **Short of room.** Checks lists a row as short of room just when sums use some of its boxes, and the printed room in those is less than the row's marks for everyone. It lists the row once, with those two figures.

Marks for everyone are those with all ages and any sex. If they're really for children, most of the room can go to a box that no total uses, so Checks asks whom they're for. It resizes no box, and since it can't know whom you meant, it has limits. It ignores lines that give ages or a sex, even wrong ones. It adds the boxes together, so one of them can still fill up. And it lists a row whose marks really are for everyone, which you can clear by giving them on two lines, such as `under 5` and `5+`.

### Where the sheet breaks

A row that's too wide for the page is broken into strips, each up to 27 squares high, which is all that a page allows. The sheet takes the way that parts the fewest bands, then the lowest, and then the one that shares out the boxes most evenly. Parting a band takes hundreds of marks for one sex of one age.

- **On paper.** Each box is laid out once, in its own activity's row, under its own block's heading on the same page. No strip is wider than the page, and no page is empty or overfull.
- **Whole bands.** A band is parted between strips only if its boxes wouldn't fit side by side even on a strip as high as a page.
- **Whole rows.** A row's strips follow each other, and all but the first are marked "continued". No other way of breaking a row between its bands would be lower, and a row is split between pages only if no such way fits on one. It then starts at the top of one. A page ends only where the next row, or the next strip of a split row, wouldn't fit.

So a row that just fits stays where it is, and one that doesn't starts the next page. The rest of the earlier page is left blank, and no later row is brought forward. When a row is split, the page's foot says "The last row continues on page 2.", with the next page's number, and later rows follow it there if they fit. Checks doesn't list a split row.

### Printing

Every page of the sheet and the guide carries a six-digit edition number, so that a worker can tell when her guide is for another sheet. It's worked out from what the boxes mean: their headings, rows and labels, and what a mark stands for. About one change in a million would leave it the same.

Beside each edition, the guide has a code of five capital consonants, which tells a corrected guide from the old one. The code follows the edition, the offices' headings, the totals' lines, all that's printed of each table, and their order, and nothing else. About one change in three million would leave it the same. The sheet doesn't carry it, so correcting a sum wastes no printed sheets.

Each page of the guide names its office. A sum, or a row of a table, is split only if it's longer than a page, and later pages repeat the table's name and column headings.

Printing while a form is open prints the form over the sheet. The notice of a failed save adds a blank page, even once it's dismissed.

### Keeping your work

The plan is kept in the browser, which can lose it. Press "Save a copy" to keep it for good in a file.

- Undo can bring back even a replaced plan, but it goes back only 200 steps. It forgets them if you close or reload the page, or change the plan in another tab. The page says so before it replaces your plan.
- A crash or a power cut can lose the last minute's work, with no notice.
- Clearing the site's data loses the plan, even while the page is open.
- Opening the page needs a network, though a tab that's already open goes on working without one.
- A tab doesn't undo another's work, even if it was frozen while that was done. If two tabs save the same total, activity or block, the later one wins.
- **Nothing dangles.** No edit leaves a total or a table without its office or one of its activities, or gives two activities names that differ only in case or in spaces at their ends.
- **An edit changes only what it's for.** Adding, changing, moving or deleting something leaves the rest of the plan as it was, except that an office takes its own totals and tables with it, and a block leaves its activities off the sheet. That goes for saving the forms for a total, a table and an activity too, so long as the random id of a new activity isn't in use.

A file, or the plan that the browser kept, isn't opened if it has any of these:

- something that breaks "Nothing dangles", or two activities whose names differ only in how an accent or a dot was typed;
- a table whose form would refuse its groups, which are saved only as their text and ending;
- a key that the page doesn't know, at any depth, or `null` for a list, or `25.0` for 25.

A key that's left out takes its default, if it has one. A plan whose names look alike in the other ways that the forms refuse is still opened, and Checks lists both rows. If the kept plan can't be read, the page says so and shows the example. The next change moves the old text to `plan.unread` in the browser's storage.

## What's proved, and what's only tested

`stet prove` proves the rules in bold, by these claims in site/src/rules. It also proves that working out the boxes, sums and pages never crashes, short of running out of memory or stack (`tally.tally`, `paper.pages`).

| Rule | Its claims |
|-|-|
| One cell | `age_groups.AgeGroups`, `tables.each_person_has_one_cell` |
| Across and down | `adding.adds_each_thing_once` |
| One box, No guessing | `tally.boxes` |
| One name, one box | `tally.boxes`, `paper.paper_keeps_the_rules` |
| Exact or flagged | `tally.tally`, `tally.each_total_is_listed_once`, `tally.each_table_is_listed_once`, `tally.marks_add_up` |
| No needless cut | `tally.boxes`, `tally.no_fewer_bands_serve` |
| No false flags | `obstacles.obstacles`, `tally.tally` |
| Complete checks | `checks.findings`, `checks.flags_are_complete`, `checks.table_flags_are_complete` |
| Unlike things | `cautions.mixed_kinds`, `checks.findings` |
| Counting twice | `cautions.counted_twice` |
| Room | `paper.pages`, `sizing.no_mark_is_lost`, `sizing.expected_marks` |
| Short of room | `checks.findings`, `checks.ready_means_room` |
| On paper | `paper.pages`, `strips.Strip` |
| Whole bands, Whole rows | `paper.pages`, `strips.lay_out` |
| Nothing dangles | `plan.Plan` |
| An edit changes only what it's for | `plan.Plan`'s methods, `drafts.put_total`, `drafts.put_table`, `drafts.ActivityDraft.put_in` |

The proofs stop short in three ways:

- They take some things as given. It's only tested that a box asks for no more room than it needs, that boxes keep their order (so a band's come one after another), and which lines of marks are for everyone.
- They don't see the paper. They know a box by its ages and sexes, so it's only tested that its label says whom it's for, and asks for nothing that the worker doesn't know. They know a page by the millimetres in `strips`, `placing` and `paper`, and not by the style sheets.
- They don't see the screen or the browser's storage. No proof covers which edit a button makes, that a form saves the names, activities and marks that were typed, Undo, or how the page keeps the plan, passes it to these functions and draws their answers.

The refusals of names that look alike, and of saved plans, are checked each time as the page runs. All the other rules are only tested, in these ways:

- Page tests read back what the page draws and saves, including the example above, and compare each printed page with its layout.
- Every range of ages that a box can have is read back from its label, by a reader that shares nothing with the page's. Every shape of label is measured in its narrowest box, in a font of Arial's widths.
- Generated tables are compared with their cells entered singly, and the breaks of generated rows with every other way to break them.
- The edition is compared with the paper over generated edits, and the guide code with what the guide prints for 37 plans, 19 of which have a table.
- Saved plans are opened again, both as they were and with each key misspelt.
- The scripts in test/ print to PDF and read that back. print.py prints a large plan and its practice figures, print_tables.py long and many tables, print_breaks.py rows that move or run on, and print_names.py hundreds of rows' names.

## The code

    stet prove          # proves the claims
    stet test           # runs the tests, which need Chromium
    stet test --scripts # also runs the scripts in test/, which need Python 3
    stet release        # writes the site to site/dist

site/src/rules has plain functions and their claims, with the longest proofs in its folder proofs. A plan becomes boxes and sums in `tally`. `box_needs` sizes the boxes, `strips` breaks each row, `placing` lists the sheet's strips, and `paper` breaks them into pages. The files in site/src have the state, and site/src/views has what's drawn. Tests lie beside what they test, and share views/helpers.tests and rules/samples.tests. Spec functions and the tests' slow models may look like copies of the code that they check, and are kept apart from it on purpose.

The page uses Stet's look, data table, sortable board, divider, undo, file button, icons, dialogs, toasts, tabs, menus, combobox and shortcuts. It leaves these parts:

- extra/data_table isn't used on paper, since the sheet and the guide are measured in millimetres and have nothing to sort or scroll.
- extra/panes gives only its divider, since panes are cut off in print, and a phone shows one side at a time.
- extra/zoomable doesn't suit the preview, which is what gets printed, and runs to several pages that need to scroll. The divider enlarges it.
- The field for ages has the combobox's list and keys but not its input, so that the list never covers the sentence that explains the ages.
- widgets/range_slider doesn't suit ages, which run from single months to decades, and are quicker to copy from a form.
- widgets/tooltips isn't needed, since hints are written out on the page, where a phone shows them too.
