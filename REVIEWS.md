# Reviews

## 2027-01-09, at 562f47c

Three bugs. In each, `--only` reports success and leaves the folder wrong. Each case starts in an empty folder with `draw old.txt -o out`.

### Bugs, worst first

**1. A stamp added with Python's standard XML library makes a sheet stop counting as one.** old.txt is this, and new.txt has Pack and its step before Cut:

    - Make pump
      - Cut
        - Saw
      - Pack
        - Seal

Stamp A0.svg as follows, and run `draw new.txt -o out --only A1`.

    import xml.etree.ElementTree as E
    t = E.parse('out/A0.svg')
    E.SubElement(t.getroot(), '{http://www.w3.org/2000/svg}text', x='600', y='50').text = 'Approved'
    t.write('out/A0.svg')

The saved file has namespace prefixes, as in `<ns0:desc>`. It has the same description, boxes and ids, and Chromium shows the sheet with its stamp.
- Right: nothing is written and the exit code is 3, as without the stamp. README.md says that "stamps make no difference", and the file is a sheet by NOTES.md's definition.
- Seen: `1 sheet, 0 differences`, exit code 0. The approved box "Cut" now links to `A1 · Pack`, against rule 3, and Cut's sheet is gone.
- Also seen: a full `draw`, or `--only A0`, then refuses because A0.svg "isn't a sheet from this program". And an A1.1.svg saved this way survives `--only A1` once the list no longer has it, though the ticket says that it's removed.

**2. With two steps of the same title, `--only` puts one's detail under the other's box.** old.txt is this, and new.txt drops lines 2 to 5:

    - Make pump
      - Inspect
        rule: Incoming plan
        - Measure
          - Gauge tube
      - Inspect
        rule: Final plan
        - Measure
          - Gauge pump

Run `draw new.txt -o out --only A1.1`.
- Right: nothing is written and the exit code is 3. README.md promises that when a box on the way down "is another activity's, as after a renumbering". NOTES.md lets the same title pass for the same activity, but here that breaks rule 3, and the kept box A1 visibly has another rule.
- Seen: `1 sheet, 0 differences`, exit code 0. The kept A1.svg is still the incoming inspection, and its box "Measure" now leads to the final inspection's "Gauge pump".

**3. A name that begins or ends with `→` hides a change to a box's arrows.** old.txt is this, and new.txt drops both `output:` lines:

    - Make
      - Cut
        output: → Scrap
        - Saw
          output: → Scrap

Run `draw new.txt -o out --only A1`.
- Right: nothing is written and the exit code is 3, as with plain `Scrap`, since the box has other arrows than the list gives it. README.md only excepts ` + ` and ` = `.
- Seen: `1 sheet, 0 differences`, exit code 0. The output is on box A1, isn't on sheet A1, and is marked on neither, against rule 2. Adding it goes unnoticed too, and so does adding or dropping `input: Flow label →`.
- Also seen: if the box has `output: Flow label →` and a new step takes it, `--only A1` is refused, though that box's arrows haven't changed.

### For the owner to decide

These look deliberate or are documented, but could hurt. Each was tried.
- **Should a kept sheet that isn't recognized stop `--only`?** It's skipped without a word, with bug 1's result. That happens if a stamp adds words or line breaks to the description, puts its own description first, wraps the whole sheet in a group, or saves it as UTF-16.
- **Should `--only A1 --only A2` draw both, or be refused?** It draws just A2 and exits with 0, so A1 stays out of date.
- **Should an activity's first steps need its parent sheet drawn again?** `--only A1` writes the new sheet, but the kept box stays gray with no link, so a reader can't tell that it has one.
- **May an approved box hide a new difference?** It has no ring or count. Tags can clash too: the kept A0.svg and the new A1.svg each had a D1, for different arrows.
- **Should mending a difference be refused?** It's a likely reason to use `--only`, and needs the wider area, with all its stamps lost. NOTES.md asks this too.
- **Should a fixed number let any title through?** `[A1] Extrude` from another product's list replaced the sheet under the kept box "Cut", with exit code 0. Neither box had arrows.
- **Are ` = ` and ` + ` in names worth supporting?** Changing a member of `bundle Buffers pH = 7` gives bug 3's result. Listing `Resin + hardener` on a box in place of a bundle of just that is wrongly refused.
- **Should near misses of `- retired: A3` be refused?** With `A3,`, `A3 A4`, `[A3]` or `A3 # old`, the line becomes a step, and is itself numbered A3.
- **Should case count in more names?** `10-mΩ` matches `10-MΩ`, `½ mW` matches `½ MW`, and `Co wire` matches `CO wire`, so no difference is marked.
- **Should a full `draw` warn before it removes stamped sheets, or another list's?** It doesn't, and a renamed copy's links then lead to the new sheets or to nothing.

### Tried, with nothing else found
- 500 random lists through test/read_back.py, and 200 through test/revisions.py.
- A kept sheet stamped or saved again in 42 ways, and cut short at 8 places. No SVG editor was at hand.
- 37 odd names as titles, arrows, bundles and members, under `--only`. Wrong area numbers, and 12 spellings of a `retired:` bullet.
- Renamed copies, links, folders and the user's own files inside an area, a folder reached through a link, and three runs at once.
- `number` with a byte order mark and CRLF, piped into `changes`.
- 10,000 sheets, 110 levels, a bundle of 5,000 parts, and a traveller through 1,000 steps. No run took over 4 s, though the traveller's sheets come to 361 MB.
- The example in Chromium. A word of 24 Ш's sticks out of its box a little, as README.md says.

## 2027-01-09, at ec5d176

A second review of the same code, which looked where the first didn't. Three more bugs. Each case starts in an empty folder.

### Bugs, worst first

**1. A bundle whose name has a colon is misread, without a word.** old.txt is this, and new.txt has `Fast hardener` for `Hardener`:

    bundle Epoxy 2:1: Resin, Hardener
    - Make pump
      input: Epoxy 2:1
      - Bond
        input: Epoxy 2:1

Run `changes old.txt new.txt`.
- Right: A0 and A1 each lose "Hardener" and gain "Fast hardener", A-0 and A0 are reissued, and the exit code is 1. That's the answer if the declaration has `"Epoxy 2:1"`, but README.md and NOTES.md only ask for quotes around a comma, and `input:` takes the name without them. Refusing line 1 would be fair too.
- Seen: `Reissue: none`, `Withdraw: none`, exit code 0. So a changed material needs no new approval. No sheet mentions Resin or Hardener, since the line was read as a bundle "Epoxy 2" of "1: Resin" and "Hardener".
- Also seen: with `bundle ISO 13485:2016: Design controls, Purchasing`, that rule on a box and its two parts on a step give three differences, against rule 2. Declaring `ISO 13485:2003` as well is refused as "already declared".

**2. In a folder that holds just one area, `--only` puts one activity's detail under another's box.** old.txt is this, and new.txt drops lines 2 to 4:

    - Make pump
      - Cut
        - Inspect
          - Gauge tube
      - Pack
        - Inspect
          - Check seal

Run `draw old.txt -o out --only A1`, and then `draw new.txt -o out --only A1.1`. No file is edited, and no sheet has two steps of one title.
- Right: nothing is written and the exit code is 3, as after a full `draw`. README.md promises that when a box on the way down is another activity's. NOTES.md excuses the missing A0.svg, but A1.svg is there, and is headed `A1 · Cut` though A1 is now Pack.
- Seen: `1 sheet, 0 differences`, exit code 0. On Cut's sheet, the box "Inspect" now leads to Pack's "Check seal", against rule 3, and the sheet with "Gauge tube" is gone.

**3. Marking boxes as approved with a CSS class turns off the check on a kept sheet.** Take both lists from the first review's bug 1, and run:

    draw old.txt -o out
    sed -i 's/class="box"/class="box approved"/; s|</svg>|<style>.approved rect { stroke: green }</style></svg>|' out/A0.svg
    draw new.txt -o out --only A1

- Right: nothing is written and the exit code is 3. README.md says that "stamps make no difference", and every box and id is still there. Unlike in that bug, a full `draw` still takes the file for a sheet.
- Seen: `1 sheet, 0 differences`, exit code 0. The approved box "Cut" links to `A1 · Pack`, against rule 3.
- Also seen: with the class on box A1 alone, `--only A1` of the unchanged list is refused, because A0.svg "doesn't have box A1". With a tooltip `<title>Approved by QA</title>` at the start of that box, it's refused for "another title".

### For the owner to decide

These look deliberate or are documented, but could hurt. Each was tried.
- **Should a comma between digits, or inside brackets, need quotes?** Without them the name is split, and that can hide a difference. `Wire 0,5 mm, Tube 1,2 mm` on a box and `Wire 0,2 mm, Tube 1,5 mm` on its step give `0 differences`. So do `Screws (M3, steel), Nuts (M4, brass)` and the same with the metals swapped. German quotes, as in `„Schrauben, M3“`, don't hold a comma.
- **Should a traveller be drawn as feedback?** Passed straight down six steps, it gets 15 feedback lines, and the sheet shows it going from the first step to the last and straight out. It also makes the steps one loop, so if Test is listed before Assemble, Test is drawn first and numbered A1.
- **Should `--only` go ahead when the sheet just above its area is missing, or is a file of mine?** If A1 gains its first steps and A1.1 has steps too, `--only A1.1` exits with 0. No box leads to the new sheet, and its heading links to an A1.svg that isn't there, or to whatever has that name.
- **Should a bullet that's nearly a line of arrows be refused?** `- Equipments: Saw`, `- Control: SOP 7`, `- **Input:** Tube`, `- input：Tube` with a full-width colon, and `- bundle Kit: a, b` each become a numbered step. So does the divider `* * *`, which renumbers the steps after it.
- **Should `--only` check a kept sheet whose tooltips are gone?** Its boxes then seem to have no arrows. The unchanged list is refused, while one that drops all of the box's arrows goes through with exit code 0.
- **Are Hebrew and Turkish names wanted?** In Chromium, the note for `bundle ערכה: 10 ברגים, SOP 7, אום` has the bundle's name and its first member on each other's side of the `=`, and direction marks are refused. `IŞIK` doesn't match `Işık`, so two differences are marked.

### Tried, with nothing else found
- 600 denser random lists through test/read_back.py's checks, with up to 40 names, 10 nested bundles and 6 arrows a side. No stub touched a line, and no arrowhead touched a label or another arrowhead.
- 4,000 lists made of brackets, quotes, markup and invisible characters. For the 1,254 that were accepted, every sheet was valid XML, `number` drew the same sheets and was unchanged by a second run, and `--only` took each area.
- Lists in UTF-16 and Latin-1, with CR line ends or form feeds, and with arrows at odd indents.
- A full disk, failed syncs, removals and locks, and a kill during a write, all injected with strace. Each failure was reported, and the next `draw` mended the folder. A failed write can leave it empty, as NOTES.md allows.
- 17 spellings of the folder's path. Only `missing/../out` fails, with "access is denied". A named pipe, a hard link and names that aren't UTF-8 in the folder, and standard output on a full disk.
- Stamps with CDATA, a DOCTYPE, empty `<style/>` and `<title/>` elements, and ids like a box's.
- 127 levels, bundles 5,000 deep, a bundle of 2,000 parts on 1,000 steps, 150,000 differences, and a loop of 50,000 steps. No run took over 4 s. At 128 levels, `draw` stops before it removes anything.
