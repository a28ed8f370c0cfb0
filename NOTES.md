# Notes

## Open questions about the spec
- **Should `--only` take a box that has 1,000 or more differences?** Today it calls the sheet with that box "edited too far", even if it's untouched, because it can't read the comma in "1,000 differences". That looks like a fault, but mending it would change an answer, which the tidying wasn't allowed to do.

## Rules that must always hold
1. Every arrow meets the side that belongs to its role: inputs on the left, rules on top, outputs on the right and equipment at the bottom.
2. The outside arrows on a detail sheet match those on its parent box once bundles are expanded, or each difference is marked, however many steps pass an arrow on. Nothing that matches is marked.
3. A sheet reference always leads to the right activity, so `--only` never goes ahead past a file above its area that it couldn't compare.
4. The sheets show every activity and arrow that I listed, and following a line never leads to a box that doesn't get that arrow.
5. An arrow only runs backward if it's part of a loop. Then it goes over the row to a rule, and under the row to an input or equipment.
6. I can read everything: no line runs through a box or a label, and no labels overlap.
7. No file is changed or removed but a sheet that this program drew, and with `--only` just one in its area. A copy of a sheet that I've given another name is mine, stamped or not.
8. Names that differ in the case of the letters after a digit are never taken for one, and nor are titles.
9. An activity keeps its fixed number whatever else I edit, and no other is given that number or a retired one.
10. The list that `number` prints draws the same sheets, byte for byte, as the list that it read.
11. `changes` names just the sheets that differ, so any other needs no new approval.
12. Each sheet that `--only` writes is, byte for byte, the one that a full `draw` of that list writes.
13. A bundle such as `Epoxy 2:1` means the same, quoted or not.

## Other rules that a user would notice

### Lines of the list
- A role or `retired:` may be written with capitals, or on several lines. A role may also be in the plural, or a bullet (`- input: Parts`). `*` is a bullet too.
- `- Output: final check` is an arrow, and an activity or arrows under it are refused. `- [A1] Output: final check` and `- Bundle cables: red, blue` are activities.
- A line of arrows belongs to the activity that it's indented under, even after that activity's steps.
- A comment takes a whole line, so `#` can be part of a name.
- Any kind of space may go between words, but only plain ones may indent. Invisible characters, such as soft hyphens, make no difference to a name or a number, and aren't a name by themselves.
- Reading stops at the first mistake. Control characters and marks that change the direction of text are mistakes, even in a comment.

### Names and bundles
- Straight quotes end at the next straight quote, even an inch mark. Curly ones can hold it.
- A name is shown as it was first spelled, and an arrow that's listed twice in one role is drawn once.
- The digit that makes case count is a decimal one, of any script, and only the first run of letters after it counts. So "1 mg/mL" is "1 mg/ml", "5 V/mA" is "5 V/MA", "10-mΩ" is "10-MΩ", and "½ mW" and "10³ mW" are "½ MW" and "10³ MW".
- The micro sign matches a small mu, the ohm sign a capital omega, and "Maße" matches "Masse", even after a digit. "10 mm" isn't "10mm", and other letters or hyphens that only look alike differ.
- A bundle's name that begins with a quote is quoted. Any kind of space counts after its colon, even past an invisible character, and the end of the line doesn't.
- A bundle may be declared anywhere, and holds for the whole list. One that's declared twice, or is inside itself, is refused.

### Numbers
- A number's digits are 0 to 9. `[A]` stays in the title, while `[A1.]` and `[A.]` are wrong numbers. Retired numbers have no brackets or quotes.
- Only the first brackets can be a number, and they need no space after them. A number with no title is refused.
- A bullet before `retired:` is refused even if the numbers after it are wrong ones, such as `A01`. `- retired: A3, old tooling` and `- retired: A3,` are activities.
- If counting on passes nine digits, the mistake is on the first step, in order of flow, that has no number left. It's only found once the rest of the list has been read.

### Sheets and differences
- An activity with no steps has nothing to disagree with, and no role is required of any activity.
- Differences are counted by plain arrow and by role. So a bundle of three that disappears is three differences, and a change of role is two. `changes` also counts a change of role as a loss and a gain.
- `changes` calls a title retitled even if just its case differs, or an invisible character in a word.
- A bundle crosses a sheet's edge as one arrow, unless only some of its parts cross or match. Then each part that crosses is drawn by itself.
- A line is named where it starts, and again where a bundle changes its name or a difference is marked. An output that only runs straight to the edge is named there.
- A sheet grows to fit its boxes and its notes, and a word is never split.

### The folder
- A file counts as a sheet if it has a sheet's name, and the SVG description of the whole picture is "Drawn by Four Sided Process Sheets". A picture with a sheet inside it doesn't count, and nor does a link.
- The name that a sheet was drawn with is read from its boxes' ids, so retitling a sheet or a copy makes no difference. If an edit has removed the ids, or added another sheet's, the number in the SVG title decides. A file with neither is mine.
- Nothing in the folder changes if a file with a sheet's name can't be read. With `--only`, that goes for the area's names and for the sheets above it.
- `--only` checks the list first, and then its number. A missing folder is made, and gets just the area's sheets.
- The heading that `--only` compares is the one drawn on the sheet, and not the SVG title.
- A sheet above the area is edited too far if it's cut short, or if the box on the way is there twice, or has lost its id, its class or its words. Where that box's arrows count, so is one on which any line has lost its tooltip or a label, and where its marks count, one whose notes don't add up to the count on the box. Rings aren't looked at.
