# Village Tally Sheet Builder

Village health workers in India report the same work to several offices, each with its own age groups. This page works backward from the totals that those offices want to one paper tally sheet, with the fewest age bands that serve them all, so that each activity takes one mark. It prints the sheet, which has no place for a person's name, and a guide to adding it up.

It has no server. The plan is kept in the browser, and can be saved to a file. It's written in Stet, whose pages are experimental, and has been tried only in Chromium.

    stet run --watch    # serves it at http://127.0.0.1:8080, and needs Node 22.15 or later
    stet prove          # proves the claims
    stet test           # runs the tests, which need Chromium
    stet release        # writes the site to site/dist

## Using it

It opens with a made-up example. Change that, or press **Start my own**.

1. **Totals.** Add each office, and the totals on its form. Type ages as the form does: `under 5`, `6-59 months`, `10-19`, `60+`. The page says exactly whom that takes in, and what it does to the sheet.
2. **Blocks.** Drag activities into blocks for visits, meetings and supplies. Say what the worker knows in each block, and how many marks to expect.
3. **Age bands** shows which total needs each cut.
4. **Checks** lists the totals that can't be obtained, with the reason and any remedy, and the rows that no total uses.
5. **Practice** puts made-up marks on the sheet and fills in the guide. Printed from there, they're a worked example.

Print the sheet and the guide on A4. Both carry an edition number that's worked out from what the boxes mean, so that a worker can tell when her guide is for another sheet.

## The rules that it keeps

These are **proved** for every plan, in site/src/rules.

- **One box.** For each activity on the sheet, a person of any age and sex belongs in exactly one box. That's so across the whole sheet, and so within each block. (`tally.boxes`)
- **Exact or flagged.** Every total gets a line. It's either a list of the sheet's boxes that hold each thing it counts once and nothing else, or it's flagged with a reason. However the month goes, the marks in such boxes add up to the true count. (`tally.tally`, `tally.marks_add_up`)
- **No false flags.** A total is flagged just when it wants different people, or counts an activity that's off the sheet, or separates two people whom the worker can't tell apart in that block. (`obstacles.obstacles`)
- **No needless cut.** An activity's ages are split only at an edge of an obtainable total that counts it. No other set of bands covers every age and serves the same ranges with fewer. (`tally.boxes`, `bands.no_fewer_bands_serve`)
- **No guessing.** No box turns on months, years or sex where its block says that the worker doesn't know them. (`tally.boxes`)
- **Room.** A box has squares for the marks that it's expected to get, and the spare room. Laying boxes out in strips, and strips on pages, loses none and overfills neither. (`sizing.cells_for`, `strips.Strip`, `strips.lay_out`, `paper.paginate`)
- **Nothing dangles.** No edit leaves a total without its office or one of its activities. A file is checked for the same as it's opened. (`plan.Plan`)

These are **only tested**.

- Reading typed ages, and wording the boxes' labels and the reasons.
- That no two boxes have the same name, and the edition number. It has six digits, so about one change in a million would leave it the same.
- Sharing an activity's expected marks among its boxes, and the code that passes boxes from one stage of the layout to the next.
- The remedies, the diagram of bands and the practice month.
- All that the page draws, saves and prints. Page tests read it back, and measure the printed layout.

Nothing checks that the activities themselves don't overlap. If one visit could be marked as both "Fever" and "Diarrhoea", the worker has to choose one, or a total of the two counts it twice. The form for an activity says to avoid that.

## Choices that the brief left open

- Each activity has its own bands, so a cut that only diarrhoea needs doesn't split fever. A band is an unbroken run of ages.
- A total that's impossible splits nothing.
- Ages are in completed months, and a range includes both ends: "10–19 years" lasts until the 20th birthday. Days and weeks are refused, so a 42-day newborn period needs an activity of its own. So are "up to 5" and "above 60", which can be read two ways.
- A total can ask for a sex too, and then only the bands that it takes in are split. There's always a box for people who are neither female nor male.
- Marks have no names, so a count of different people is always flagged.
- An activity can expect up to 1,000 marks a month, which fills a page with the most spare room. A name can have up to 70 characters, in any script. The page's own words are in English.

## The code

site/src/rules has plain functions and their claims. The files in site/src have the state, and site/src/views has what's drawn. Tests lie beside what they test.

The page uses Stet's look, data table, sortable board, divider, undo, file button, icons, dialogs, toasts, tabs, menus, combobox and shortcuts. It leaves these:

- **extra/data_table, on paper.** The sheet and the guide are printed forms that are measured in millimetres, with nothing to sort or scroll.
- **extra/panes,** apart from its divider. Panes are cut off in print, and a phone shows one side at a time.
- **extra/zoomable.** The preview is what gets printed, and runs to several pages that need to scroll. The divider enlarges it.
- **widgets/range_slider.** Ages run from single months to decades, and are quicker to copy from a form than to slide to.
- **widgets/tooltips.** Hints are written out on the page, where a phone shows them too.
