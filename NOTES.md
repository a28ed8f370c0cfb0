# Notes

## Open questions about the spec
- **Should `--only` ignore case after a digit in a title?** The ticket compares titles "ignoring case", but rule 8 keeps "5 mW" apart from "5 MW". The rule outranks the ticket, so a box "Step 1 Cut" that's now listed as "STEP 1 CUT" is refused.

## Rules that must always hold
1. Every arrow meets the side that belongs to its role: inputs on the left, rules on top, outputs on the right and equipment at the bottom.
2. The outside arrows on a detail sheet match those on its parent box once bundles are expanded, or each difference is marked, however many steps pass an arrow on. Nothing that matches is marked.
3. A sheet reference always leads to the right activity.
4. The sheets show every activity and arrow that I listed, and following a line never leads to a box that doesn't get that arrow.
5. An arrow only runs backward if it's part of a loop. Then it goes over the row to a rule, and under the row to an input or equipment.
6. I can read everything: no line runs through a box or a label, and no labels overlap.
7. No file of mine is replaced or removed, apart from sheets that this program drew. A copy of a sheet that I've given another name, stamped or not, is never replaced or removed.
8. Names that differ in the case of the letters after a digit are never taken for one.
9. An activity keeps its fixed number whatever else I edit, and no other is given that number or a retired one.
10. The list that `number` prints draws the same sheets, byte for byte, as the list that it read.
11. `changes` names just the sheets that differ, so any other needs no new approval.
12. Each sheet that `--only` writes is, byte for byte, the one that a full `draw` of that list writes.
13. `--only` never changes or removes a file outside its area.
14. `--only` never goes ahead past a file above its area that it couldn't compare.
15. A bundle such as `Epoxy 2:1` means the same, quoted or not.

## Other rules that a user would notice
- A role may be written in the plural or with capitals, as a bullet (`- input: Parts`), or on several lines. `*` is a bullet too. An activity or arrows under a bullet of arrows are refused.
- `- Output: final check` is an arrow, and `- Bundle cables: red, blue` is an activity.
- Straight quotes end at the next straight quote, even an inch mark. Curly ones can hold it.
- A line of arrows belongs to the activity that it's indented under, even after that activity's steps.
- A comment takes a whole line, so `#` can be part of a name.
- A name is shown as it was first spelled, and an arrow that's listed twice in one role is drawn once.
- Case counts just in the first run of letters after a decimal digit, of any script, since "1 mg/mL" should match "1 mg/ml". So "5 V/mA" is "5 V/MA", "10-mΩ" is "10-MΩ", and "½ mW" and "10³ mW" are "½ MW" and "10³ MW".
- The micro sign matches a small mu, the ohm sign a capital omega, and "Maße" matches "Masse", even after a digit. "10 mm" isn't "10mm", and other letters or hyphens that only look alike differ.
- Any kind of space may go between words, but only plain ones may indent. Invisible characters, such as soft hyphens, make no difference to a name, and aren't one by themselves.
- A bundle's name that begins with a quote is quoted. Any kind of space counts after its colon, even past an invisible character, and the end of the line doesn't.
- A bundle may be declared anywhere, and holds for the whole list. One that's declared twice, or is inside itself, is refused.
- Reading stops at the first mistake. Control characters and marks that change the direction of text are mistakes, even in a comment.
- Steps are ordered by flow, whatever their numbers. Those without a fixed number are counted down the diagonal, so adding an arrow can renumber them.
- A number's digits are 0 to 9. `[A]`, `[a1]` and `[A 1]` stay in the title, while `[A1.]` and `[A.]` are wrong numbers. Invisible characters make no difference to a number.
- Only the first brackets can be a number, and they need no space after them. A number with no title is refused. `- [A1] Output: final check` is an activity.
- `retired:` may be written with capitals, or on several lines. Its numbers have no brackets or quotes.
- A bullet before `retired:` is refused if all that follows looks like numbers, even wrong ones such as `A01`. `- retired: A3, old tooling` and `- retired: A3,` are activities.
- If counting on passes nine digits, the mistake is on the first step, in order of flow, that has no number left. It's only found once the rest of the list has been read.
- `changes` counts a change of role as a loss and a gain. A title that differs just in case, or in an invisible character of a word, is retitled.
- There's a sheet for each activity that has steps, and an overview that shows the top activity alone.
- An activity with no steps has nothing to disagree with, and no role is required of any activity.
- A box never feeds itself.
- A bundle crosses a sheet's edge as one arrow, unless only some of its parts cross or match. Then each part that crosses is drawn by itself.
- A change of role between a box and its detail sheet is two differences: one arrow disappears, and another is added.
- Differences are counted by plain arrow, so a bundle of three that disappears is three differences.
- A line is named where it starts, and again where a bundle changes its name or a difference is marked. An output that only runs straight to the edge is named there.
- A sheet grows to fit its boxes and its notes, and a word is never split. There's no limit on steps, but a sheet's number has to fit in a file's name, which allows about 120 levels, or fewer with long positions.
- The widths of characters outside ASCII are estimates.
- A file counts as a sheet if it has a sheet's name, and the SVG description of the whole picture is "Drawn by Four Sided Process Sheets". A picture with a sheet inside it doesn't count, and nor does a link.
- A sheet under its own name is removed even if it was edited, or came from another list.
- The name that a sheet was drawn with is read from its boxes' ids, so retitling a sheet or a copy makes no difference. If an edit has removed the ids, or added another sheet's, the number in the SVG title decides. A file with neither is mine.
- Nothing in the folder changes if a file of mine has a name that a sheet needs, or if a file with a sheet's name can't be read. With `--only`, that goes for the area's names, and the sheets above it have to be readable too.
- `--only` checks the list first, and then its number. `A-0`, `a1` and `A01` aren't the numbers of activities. A missing folder is made, and gets just the area's sheets.
- The heading that `--only` compares is the one drawn on the sheet, and not the SVG title. It isn't looked at if the sheet's own box is in the folder.
- A sheet above the area is edited too far if it's cut short, or if the box on the way is there twice, or has lost its id, its class or its words. Where that box's arrows count, so is one on which any line has lost its tooltip or a label, and where its marks count, one whose notes don't add up to the count on the box. Rings aren't looked at.
- A write that fails may leave only some of the sheets.
