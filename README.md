# Four Sided Process Sheets

This program turns a nested list of manufacturing activities into process sheets, in the manner of IDEF0, and checks that each level agrees with the one above it. It's for a quality team that has to keep such sheets right as a process changes.

Here is a small list, which is in examples/small.txt:

    - Make pump
      input: Parts
      output: Tested pump
      - Assemble
        input: Parts
        output: Pump
      - Test
        input: Pump
        rule: Test limits
        output: Tested pump

From the project's folder, build the program and draw the list:

    stet build
    tmp/main draw examples/small.txt -o tmp/sheets

The second command prints this:

    D1 (line 1): The rule "Test limits" on detail sheet A0 isn't on its box.
    2 sheets, 1 difference

Open tmp/sheets/A-0.svg in a browser, and click the box "Make pump" to see its two steps. The rule "Test limits" is red there, because Test follows it and Make pump doesn't list it. If you add `rule: Test limits` under Make pump, the sheets agree. examples/pump.txt is a larger list, with bundles and feedback.

## The commands

| Command | What it does |
|-|-|
| `draw FILE -o FOLDER` | It writes the sheets as SVG files, and prints the differences. |
| `draw FILE -o FOLDER --only A2` | It does that for just A2's sheet and those below it. |
| `check FILE` | It prints the activities' numbers and the differences, and draws nothing. |
| `number FILE` | It prints the list with every activity's number written in. |
| `changes OLD NEW` | It prints what changed between two lists, and which sheets need approving again. |

`draw` and `check` exit with 0 if the sheets agree, and with 1 if they differ, though `draw` still writes them. Any command exits with 2 if the list or the command line is wrong, and with 3 if the output can't be written.

## Writing a list

    # A bundle is one name for several arrows, and may hold other bundles.
    bundle Device master record: Drawings, Test limits

    - Make pump
      input: Parts, "Screws, M3"
      rule: Device master record
      output: Tested pump
      equipment: Line 1

      - Assemble
        input: Parts, "Screws, M3", Pump for rework
        rule: Drawings
        output: Pump
        equipment: Line 1
      - Test
        input: Pump
        rule: Test limits
        output: Tested pump, Pump for rework

A list has one top activity. Indent its arrows and steps below it with spaces, and theirs below them. An arrow has one of four roles: an `input` is what the activity consumes, a `rule` governs it, an `output` is what it produces, and `equipment` performs it. Commas separate names, so put double quotes, "straight" or “curly”, around a name that has one.

A bundle's name ends at its line's colon. If the name isn't quoted and the line has several, it ends at the one that has a space after it, as in `bundle Epoxy 2:1: Resin, Hardener`. If none or several have, the line is refused, so quote the name. Colons inside a quoted member don't count.

Arrows connect by name, however many spaces are between their words. Case is ignored, except in a run of letters that follows a digit, directly or after spaces. So "5 mW" isn't "5 MW", but "LASER 5 mW Source" is "laser 5 mW source". The same goes for bundles' names.

An output goes to every other box on its sheet that takes it, in any role, so give each state of a part a name of its own. An arrow crosses the sheet's edge if nothing on the sheet is at its other end, or if the parent box has it in the same role.

A step that both takes a name, in any role, and makes it, only passes it on, as with the traveller that follows a lot through the shop. What it takes crosses the edge unless some step on the sheet makes the name without taking it. What it makes crosses unless some step there takes the name without making it. Either also crosses if the parent box has it in the same role.

Each step is drawn after those that feed it. Steps that form a loop keep their order in the list, and the arrows that run backward are the feedback.

## The sheets

Each activity is a box, and the boxes go down a diagonal. Inputs enter a box on the left, rules at the top and equipment at the bottom, and outputs leave on the right.

`A-0.svg` shows the top activity, A0, alone, and each activity that has steps gets a detail sheet. So `A0.svg` shows the steps A1, A2 and so on, and `A2.svg` shows A2.1 and A2.2, unless the list fixes other numbers. A blue box links to its detail sheet, whose heading links back. Pointing at a line shows both of its ends. Lines fork and join on a curve, and a square crossing isn't a connection.

The arrows that cross a detail sheet's edge should be those on its box, once bundles are expanded. An arrow that's in just one of those places is a difference, and is marked on both sheets.

| Difference | On the parent sheet | On the detail sheet |
|-|-|-|
| An arrow disappears | a red ring where it meets the box | a dashed stub that ends in a cross |
| An arrow is added | it's counted on the box | a red line with a ring at the edge |

Each difference has a tag such as D2, and is explained below both diagrams.

## Drawing into a folder again

Drawing into a folder again, without `--only`, removes the sheets that were drawn there before, including any edits to them, since activities may have been renumbered. Another list's sheets are removed too, so give each list a folder of its own.

Other files and links are kept, and so is a sheet under any name but the one that it was drawn with, such as a copy of `A2.svg` named `A2.2027.svg`. A copy's links still lead to the folder's current sheets, which may have been renumbered. If a new sheet needs the name of a file that's kept, nothing changes, and `draw` names the file and exits with 3.

Two runs into one folder take turns. A run that's cut short, or whose write fails, never leaves old sheets beside new ones, apart from those that `--only` keeps. It may leave only some of either, so draw again.

## Fixed numbers

Steps are numbered in order of flow, so adding a step or an arrow can renumber them. To prevent that, fix their numbers in the list:

    - Make catheter
      retired: A2, A4
      - [A1] Extrude
      - [A3] Assemble
        - [A3.2] Bond hub
      - Leak test

An activity may begin with its number, which it then keeps. Brackets that hold anything but a capital A followed by digits and dots stay in the title. When you remove a step, put its number on a `retired:` line under its parent, with no bullet, or a new step may be given it.

Steps without a number count on from the highest fixed or retired position under their parent, in order of flow, so Leak test is A5. Boxes stay in order of flow, so numbers may skip or be out of order.

A list is refused, with the line, unless:
- The top activity's number, if given, is A0.
- Any other fixed or retired number continues its parent's by one position, and that parent is the top or has a fixed number.
- Each position, given or worked out, has at most nine digits and doesn't begin with 0.
- No number is given twice, whether fixed or retired.
- No bullet's text is just `retired:` and numbers. `- Retired: old tooling` and `- [A1] retired: A3` are activities.

`number FILE` prints the list with `[NUMBER] ` before each title that has no number, and every other byte as it was. That list draws the same sheets. It exits with 0, even if the list has differences. Send it to another file, since a shell's `>` would empty FILE before it's read.

## Comparing two revisions

`changes OLD NEW` compares two lists, and writes no file. It prints lines like these, by number:

    A2 retitled from "Test" to "Leak test"
    A2 loses input "Tube"
    A2 gains rule "SOP 7"
    A3.1 removed "Trim"
    A10 added "Dry resin"
    Reissue: A-0, A0
    Withdraw: A3

Activities are matched by number alone, so a new step that reuses a number looks retitled. Fixing numbers before you edit, and retiring those that you remove, avoids that. Titles are compared exactly as shown. Arrows are compared with each list's own bundles expanded, and their names match as they would within one list.

The line `Reissue` has each sheet whose file is new or differs in any byte, even just in a tag, so a sheet may be there though none of its activities changed. The line `Withdraw` has each sheet that only OLD has. Both lists are drawn afresh for this, so files that you drew earlier aren't looked at. The exit code is 0 if both lines say `none`, and otherwise 1. A wrong or unreadable list is named on standard error, and nothing is printed.

## Drawing one area

To keep the approval stamps on other sheets, you can draw one area. `draw FILE -o FOLDER --only A3` draws just sheet A3 and the sheets below it, at any depth. The area A1 takes in A1.2 but not A10, and the area A0 is every sheet but A-0. The area's old sheets are replaced, or removed if the list no longer has them. The folder's other sheets are kept as they are, even if the list has changed there too, and `changes` says which need drawing again. If a kept sheet would be wrong about the area, nothing is written, as [the last section](#the-fine-points-of---only) explains.

## What's proved and what's tested

Stet's compiler proves some of this program's rules for every input, and tests check the rest on examples. `stet prove` runs the proofs, and `stet test --scripts` runs the tests.

The proofs start from the activities, numbers, arrows and bundles that were read from the list, and stop before the SVG is written. They're about runs that finish. That the program doesn't stop on a valid list is only tested.

They're also about sheets that are all drawn from one list. That the sheets which `--only` keeps still agree with the new ones, and link to the right activities, is only tested, apart from what's under Kept sheets.

**Proved**
- **Sides.** In the layout, every line meets its box on the side of its role, squarely and from outside. The boxes go down the diagonal, and don't overlap. Drawing the layout as SVG, with its curves and arrowheads, is only tested, and so is which edge of the sheet an outside arrow ends on.
- **Bundles.** A bundle expands to just the plain arrows that are inside it, at any depth.
- **Connections.** Each box has the arrows that its activity lists. The layout has a line from an output to every other box's arrow that takes it, and to no other box. The lines at a detail sheet's edge are for just the arrows that cross it, by the rules under "Writing a list". The lines at the edge of A-0 are only tested, and so is that forks and joins suggest no other connection.
- **Differences.** With bundles expanded, the differences found are exactly the arrows that are on a box but not at its detail sheet's edge, or the other way round, role by role. An arrow that steps only pass on is no exception: if no step first makes it, or none finally takes it, it crosses the edge and is compared.
- **Marks.** Just the arrows that differ, and the bundles that hold one, are chosen for a mark. One that's added is marked at the edge. One that disappears is marked at its box, and gets a stub at the edge. A box gets a warning just if its detail sheet differs from it. Placing and drawing the marks, their tags and sentences, the count on a box, the report and the exit code are only tested.
- **Steps.** The activities form one tree, and ordering them changes nothing but the order of each one's steps. Just the activities that have steps get a detail sheet, with one box for each step. That the order follows the flow is only tested.
- **References.** Following an activity's number down from the top, one position on each sheet, leads to that activity. Two activities never share a number, and none has two. A box has the number of its detail sheet, whose parent's number is that of the sheet with the box, and each sheet's file is named by its number. Putting those numbers in the headings, boxes and links is only tested.
- **Fixed numbers.** A step's number is its parent's and one more position. That's its fixed position if it has one, and otherwise counts on from the highest fixed or retired one. No step has another's position under the same parent, or a retired one. Reading the numbers in brackets and on `retired:` lines is only tested, and so is refusing one that doesn't continue its parent's, or has too many digits.
- **Sheets that changed.** Given both lists' drawn sheets, those chosen to reissue are just the ones that are new or differ in any byte, and those to withdraw are just the ones that are gone. Their order, printing them, the lines about activities and the exit code are only tested.
- **Files.** A file is only removed if it has been recognized as one of this program's sheets, and the recognizing is over before any is removed. A sheet is only written under its own name, and only if that's free. No other code changes a file, and no command but `draw` does. Recognizing a sheet, and telling it from a renamed copy, is only tested, and so is that every old sheet goes and every new one is written.
- **Areas.** Each sheet that `--only` writes is, byte for byte, the one that a full `draw` makes of that list. It never writes or removes a sheet outside the area, which is just that activity's sheet and those below it, and never A-0. Keeping your own files and copies rests on recognizing sheets, as under Files. Refusing a number that has no sheet is only tested, and so are the area's report and exit code.
- **Kept sheets.** Given the sheets above an area, no file is removed or written until each of them has been found missing, or has passed a comparison. To pass, it has to read back as whole, with the box on the way. That box has to read back with the same title as on a new drawing, and the area's own box with the same differences. Choosing those sheets and reading them back are only tested, and so are comparing arrows and headings, and going ahead when nothing is wrong.

src/agreement.stet defines a right sheet for these proofs, and `stet prove --list-claims` prints every claim.

**Checked on every run**
- The program checks that its search for the order of flow gives every step a place. If it didn't, the program would stop before writing anything.

**Only tested**
- Reading the list is only tested. That covers indents, quotes, where a bundle's name ends, mistakes, and which spellings are one name, including where case counts.
- test/read_back.py draws examples/pump.txt, some awkward lists and 120 random processes, half of them again with fixed and retired numbers, reads the SVG files back, and compares them with a separate model, test/model.py. It checks:
  - every word of the headings, boxes, labels, notes and reports, and every link
  - that each line joins the right ends on the right sides, and that following its ink leads nowhere else
  - that each label is beside its own arrow, and each ring, stub and tag is at the arrow that differs
  - that only an arrow in a loop runs backward, and that it goes over or under as it should
  - that no line runs through a box or a label, no text overlaps or leaves the page, and each line has its color in the key
- What `number` prints is only tested, and so is that it draws the same sheets. test/revisions.py checks both on 40 random lists and a revision of each, and compares what `changes` prints with the model and with the files that `draw` writes. It also draws each area of one list among the other's stamped sheets, and checks every file, the report and any refusal.
- The widths of text are only tested, and just for a few characters outside ASCII.
- That two runs take turns is only tested, and so is what a run that's cut short leaves.

## Limits

**In a list**
- An unquoted comma splits a name, even in `Wire 0,5 mm` or inside brackets, and that can hide a difference. `Wire 0,5 mm, Tube 1,2 mm` on a box matches `Wire 0,2 mm, Tube 1,5 mm` on its step, so quote such names.
- A bullet that's nearly a line of arrows, such as `- Equipments: Saw`, becomes a step, with no warning.
- The program can't tell a unit from another word, so `Line 1 Operator` doesn't match `Line 1 operator`.
- Case isn't matched the Turkish way, so `IŞIK` doesn't match `Işık`.
- A list may have any number of steps, but a sheet's number has to fit in a file's name. That allows about 120 levels, or fewer with long positions.

**On a sheet**
- Steps that all pass one name on count as a loop, so they keep their order in the list and get feedback lines.
- A Hebrew bundle's note may read out of order.
- Text is measured as Helvetica, and the widths of characters outside ASCII are estimated. A long word of unusually wide ones, such as Ш, í or ①, can stick out of its box.

**With `--only`**
- If `--only` is given twice, the last one counts.
- If `--only` draws a step's first sheet, the kept box has no link to it.
- After `--only`, a kept sheet may have an older tag for a difference, so one tag may stand for different arrows on a kept sheet and a new one.
- If the area's own box has 1,000 or more differences, its kept sheet is refused as edited too far, even if it's untouched.
- Some lookalikes can't be told apart, so `--only` takes one for the other. They are:
  - two steps on one sheet with the same title and the same arrows
  - a step above the area's own box and the one whose number and title it has taken, if neither the kept sheet nor the list has both, since it looks like the old step with new arrows
  - two activities with the same title, if the sheet that has their box isn't in the folder
- A kept bundle's note reads the same for one member `Resin + hardener` as for the two members `Resin` and `hardener`. It's read as the list now has it, unless a line at that box, or a difference on that sheet, names them the other way. So splitting or joining such a member can go unnoticed, though `changes` lists it.
- The note `A = B = C` may be for the bundle `A` or the bundle `A = B`. If the sheet has both names, it's taken for the one that the list declares, or else the longer.
- If a changed note can be cut into the box's names in several ways, one of them is chosen, and an unchanged box may then be refused. So may one whose tooltip can be cut into two of the sheet's labels in several ways, which takes names such as `Tube → A1 input: Tube`, or that has an added tooltip worded just like a line between two of those labels.

## The fine points of `--only`

The report and the exit code cover just the differences between the area's sheets and their own boxes. Tags are those of a full `draw`. Write the number as `check` prints it. If it isn't that of an activity with steps, or the list has a mistake anywhere, nothing is written and the exit code is 2.

The sheets above the area have to stay right about it. So nothing is written, and `draw` names the sheet and exits with 3, if in the folder:
- A file has the name of a sheet above the area, and can't be compared, because it's your own or has been edited too far. A missing sheet is no obstacle.
- A box on the way down to the area, A0 included, is missing, or hasn't the list's title, even if its number is fixed. Case is ignored as it is in names, so it still counts after a digit, and "Step 1 Cut" isn't "STEP 1 CUT".
- Such a box shares its title with another on its sheet, as kept or as now listed, and has other arrows than the list gives it.
- A sheet on the way whose own box isn't in the folder isn't headed with the list's title.
- The area's own box has other arrows than the list now gives it, once bundles are expanded.
- That box isn't marked with just the differences that the list now gives it, because you've added one or mended one. Older tags, and new differences further down, are no obstacle.

Then move your own file away, or draw the wider area that the message names. Or, to keep more stamps, draw into another folder, copy over the sheets that `changes` says to reissue, and remove those to withdraw.

The kept sheets are read from their boxes, tooltips, labels and notes. Added classes, added tooltips and namespace prefixes make no difference to any `draw`. A name may have any sign, such as `→`, `+` or `=`, apart from the cases under [Limits](#limits).
