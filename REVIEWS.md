# Reviews

## 2027-01-09, at 562f47c

Three bugs. In each, `--only` reports success and leaves the folder wrong. Each case starts in an empty folder with `draw old.txt -o out`.

### Bugs, worst first

**1. A stamp added with Python's standard XML library makes a sheet stop counting as one.** old.txt is this, and new.txt has Pack and its step before Cut:

    - Make pump
      - Cut
        - Saw
      - Pack
        - Seal

Stamp A0.svg as follows, and run `draw new.txt -o out --only A1`.

    import xml.etree.ElementTree as E
    t = E.parse('out/A0.svg')
    E.SubElement(t.getroot(), '{http://www.w3.org/2000/svg}text', x='600', y='50').text = 'Approved'
    t.write('out/A0.svg')

The saved file has namespace prefixes, as in `<ns0:desc>`. It has the same description, boxes and ids, and Chromium shows the sheet with its stamp.
- Right: nothing is written and the exit code is 3, as without the stamp. README.md says that "stamps make no difference", and the file is a sheet by NOTES.md's definition.
- Seen: `1 sheet, 0 differences`, exit code 0. The approved box "Cut" now links to `A1 · Pack`, against rule 3, and Cut's sheet is gone.
- Also seen: a full `draw`, or `--only A0`, then refuses because A0.svg "isn't a sheet from this program". And an A1.1.svg saved this way survives `--only A1` once the list no longer has it, though the ticket says that it's removed.

**2. With two steps of the same title, `--only` puts one's detail under the other's box.** old.txt is this, and new.txt drops lines 2 to 5:

    - Make pump
      - Inspect
        rule: Incoming plan
        - Measure
          - Gauge tube
      - Inspect
        rule: Final plan
        - Measure
          - Gauge pump

Run `draw new.txt -o out --only A1.1`.
- Right: nothing is written and the exit code is 3. README.md promises that when a box on the way down "is another activity's, as after a renumbering". NOTES.md lets the same title pass for the same activity, but here that breaks rule 3, and the kept box A1 visibly has another rule.
- Seen: `1 sheet, 0 differences`, exit code 0. The kept A1.svg is still the incoming inspection, and its box "Measure" now leads to the final inspection's "Gauge pump".

**3. A name that begins or ends with `→` hides a change to a box's arrows.** old.txt is this, and new.txt drops both `output:` lines:

    - Make
      - Cut
        output: → Scrap
        - Saw
          output: → Scrap

Run `draw new.txt -o out --only A1`.
- Right: nothing is written and the exit code is 3, as with plain `Scrap`, since the box has other arrows than the list gives it. README.md only excepts ` + ` and ` = `.
- Seen: `1 sheet, 0 differences`, exit code 0. The output is on box A1, isn't on sheet A1, and is marked on neither, against rule 2. Adding it goes unnoticed too, and so does adding or dropping `input: Flow label →`.
- Also seen: if the box has `output: Flow label →` and a new step takes it, `--only A1` is refused, though that box's arrows haven't changed.

### For the owner to decide

These look deliberate or are documented, but could hurt. Each was tried.
- **Should a kept sheet that isn't recognized stop `--only`?** It's skipped without a word, with bug 1's result. That happens if a stamp adds words or line breaks to the description, puts its own description first, wraps the whole sheet in a group, or saves it as UTF-16.
- **Should `--only A1 --only A2` draw both, or be refused?** It draws just A2 and exits with 0, so A1 stays out of date.
- **Should an activity's first steps need its parent sheet drawn again?** `--only A1` writes the new sheet, but the kept box stays gray with no link, so a reader can't tell that it has one.
- **May an approved box hide a new difference?** It has no ring or count. Tags can clash too: the kept A0.svg and the new A1.svg each had a D1, for different arrows.
- **Should mending a difference be refused?** It's a likely reason to use `--only`, and needs the wider area, with all its stamps lost. NOTES.md asks this too.
- **Should a fixed number let any title through?** `[A1] Extrude` from another product's list replaced the sheet under the kept box "Cut", with exit code 0. Neither box had arrows.
- **Are ` = ` and ` + ` in names worth supporting?** Changing a member of `bundle Buffers pH = 7` gives bug 3's result. Listing `Resin + hardener` on a box in place of a bundle of just that is wrongly refused.
- **Should near misses of `- retired: A3` be refused?** With `A3,`, `A3 A4`, `[A3]` or `A3 # old`, the line becomes a step, and is itself numbered A3.
- **Should case count in more names?** `10-mΩ` matches `10-MΩ`, `½ mW` matches `½ MW`, and `Co wire` matches `CO wire`, so no difference is marked.
- **Should a full `draw` warn before it removes stamped sheets, or another list's?** It doesn't, and a renamed copy's links then lead to the new sheets or to nothing.

### Tried, with nothing else found
- 500 random lists through test/read_back.py, and 200 through test/revisions.py.
- A kept sheet stamped or saved again in 42 ways, and cut short at 8 places. No SVG editor was at hand.
- 37 odd names as titles, arrows, bundles and members, under `--only`. Wrong area numbers, and 12 spellings of a `retired:` bullet.
- Renamed copies, links, folders and the user's own files inside an area, a folder reached through a link, and three runs at once.
- `number` with a byte order mark and CRLF, piped into `changes`.
- 10,000 sheets, 110 levels, a bundle of 5,000 parts, and a traveller through 1,000 steps. No run took over 4 s, though the traveller's sheets come to 361 MB.
- The example in Chromium. A word of 24 Ш's sticks out of its box a little, as README.md says.
