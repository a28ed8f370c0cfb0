# Four Sided Process Sheets

Draws manufacturing activities on a diagonal, in the manner of IDEF0. Inputs enter a box on the left, rules at the top and equipment at the bottom, and outputs leave on the right. Each activity that has steps gets a detail sheet, and every arrow that differs between a box and its detail sheet is marked.

    stet build                                      # writes tmp/main
    tmp/main draw examples/pump.txt -o tmp/sheets   # then open tmp/sheets/A-0.svg in a browser
    tmp/main draw examples/pump.txt -o tmp/sheets --only A2   # draws just that area again
    tmp/main check examples/pump.txt                # lists the activities, and draws nothing
    tmp/main number examples/pump.txt > tmp/b.txt   # prints the list with its numbers fixed
    tmp/main changes examples/pump.txt tmp/b.txt    # lists what changed between two revisions

`draw` and `check` print the differences. The example has two on purpose:

    D1 (line 19): The equipment "X-ray station" on detail sheet A2 isn't on its box.
    D2 (line 47): The rule "Label artwork" on box A4 disappears on its detail sheet.
    4 sheets, 2 differences

Their exit code is 0 if the sheets agree, and 1 if they differ (they're still drawn). Any command exits with 2 if the list or the command line is wrong, and 3 if the output can't be written.

## The list

    # A bundle is one name for several arrows, and may hold other bundles.
    bundle Device master record: Drawings, Test limits

    - Make pump
      input: Parts, "Screws, M3"
      rule: Device master record
      output: Tested pump
      equipment: Line 1

      - Assemble
        input: Parts, "Screws, M3", Pump for rework
        rule: Drawings
        output: Pump
        equipment: Line 1
      - Test
        input: Pump
        rule: Test limits
        output: Tested pump, Pump for rework

There's one top activity. Indent its arrows and steps below it with spaces, and theirs below them. Put double quotes, "straight" or “curly”, around a name that has a comma.

A bundle's name ends at its line's colon. If the name isn't quoted and the line has several, it ends at the one that has a space after it, as in `bundle Epoxy 2:1: Resin, Hardener`. If none or several have, the line is refused, so quote the name. Colons inside a quoted member don't count.

Arrows connect by name, however many spaces are between their words. Case is ignored, except in a run of letters that follows a digit, directly or after spaces. So "5 mW" isn't "5 MW", but "LASER 5 mW Source" is "laser 5 mW source". The program can't tell a unit from another word, so "Line 1 Operator" isn't "Line 1 operator" either. The same goes for bundles' names.

An output goes to every other box on its sheet that takes it, in any role, so give each state of a part a name of its own. An arrow crosses the sheet's edge if nothing on the sheet is at its other end, or if the parent box has it in the same role.

A step that both takes a name, in any role, and makes it, only passes it on, as with a traveller. What it takes crosses the edge unless some step on the sheet makes the name without taking it. What it makes crosses unless some step there takes the name without making it. Either also crosses if the parent box has it in the same role.

Each step is drawn after those that feed it. Steps that form a loop keep their order in the list, and the arrows that run backward are the feedback.

## Fixed numbers

    - Make catheter
      retired: A2, A4
      - [A1] Extrude
      - [A3] Assemble
        - [A3.2] Bond hub
      - Leak test

An activity may begin with its number, which it then keeps. Brackets that hold anything but a capital A followed by digits and dots stay in the title. When you remove a step, put its number on a `retired:` line under its parent, with no bullet, or a new step may be given it.

Steps without a number count on from the highest fixed or retired position under their parent, in order of flow, so Leak test is A5. Boxes stay in order of flow, so numbers may skip or be out of order.

A list is refused, with the line, unless:
- The top activity's number, if given, is A0.
- Any other fixed or retired number continues its parent's by one position, and that parent is the top or has a fixed number.
- Each position, given or worked out, has at most nine digits and doesn't begin with 0.
- No number is given twice, whether fixed or retired.
- No bullet's text is just `retired:` and numbers. `- Retired: old tooling` and `- [A1] retired: A3` are activities.

`number FILE` prints the list with `[NUMBER] ` before each title that has no number, and every other byte as it was. That list draws the same sheets. It exits with 0, even if the list has differences. Send it to another file, since a shell's `>` would empty FILE before it's read.

## What changed

`changes OLD NEW` compares two lists, and writes no file. It prints lines like these, by number:

    A2 retitled from "Test" to "Leak test"
    A2 loses input "Tube"
    A2 gains rule "SOP 7"
    A3.1 removed "Trim"
    A10 added "Dry resin"
    Reissue: A-0, A0
    Withdraw: A3

Activities are matched by number alone, so a new step that reuses a number looks retitled. Fixing numbers before you edit, and retiring those that you remove, avoids that. Titles are compared exactly as shown. Arrows are compared with each list's own bundles expanded, and their names match as they would within one list.

Reissue has each sheet whose file is new or differs in any byte, even just in a tag, so a sheet may be there though none of its activities changed. Withdraw has each sheet that only OLD has. Both lists are drawn afresh for this, so files that you drew earlier aren't looked at. The exit code is 0 if both lines say `none`, and otherwise 1. A wrong or unreadable list is named on standard error, and nothing is printed.

## The sheets

`A-0.svg` shows the top activity, A0, alone. `A0.svg` shows its steps A1, A2 and so on, and `A2.svg` shows A2.1 and A2.2, unless the list fixes other numbers. A blue box links to its detail sheet, whose heading links back. Pointing at a line shows both of its ends. Lines fork and join on a curve, and a square crossing isn't a connection.

| Difference | On the parent sheet | On the detail sheet |
|-|-|-|
| An arrow disappears | a red ring where it meets the box | a dashed stub that ends in a cross |
| An arrow is added | it's counted on the box | a red line with a ring at the edge |

Each has a tag such as D2, and is explained below both diagrams.

Drawing into a folder again, without `--only`, removes the sheets that were drawn there before, including any edits to them, since activities may have been renumbered. Other files and links are kept, and so is a sheet under any name but the one that it was drawn with, such as a copy of `A2.svg` named `A2.2027.svg`. A copy's links still lead to the folder's current sheets, which may have been renumbered. If a new sheet needs the name of a file that's kept, nothing changes, and draw names the file and exits with 3. Another list's sheets are removed too, so give each list a folder of its own.

## Drawing one area

`draw FILE -o FOLDER --only A3` draws just sheet A3 and the sheets below it, at any depth. The area A1 takes in A1.2 but not A10, and the area A0 is every sheet but A-0. The area's old sheets are replaced, or removed if the list no longer has them. The folder's other sheets stay as they are, with any stamps, even if the list has changed there too. `changes` says which need drawing again.

The report and the exit code cover just the differences between the area's sheets and their own boxes. Tags are those of a full `draw`, so a kept sheet may have an older tag for a difference. Write the number as `check` prints it. If it isn't that of an activity with steps, or the list has a mistake anywhere, nothing is written and the exit code is 2.

The sheets above the area have to stay right about it. So nothing is written, and `draw` names the sheet and exits with 3, if in the folder:
- A file has the name of a sheet above the area, and can't be compared, because it's your own or has been edited too far. A missing sheet is no obstacle.
- A box on the way down to the area, A0 included, is missing, or hasn't the list's title, even if its number is fixed. Case is ignored, as it is in names.
- Such a box shares its title with another on its sheet, as kept or as now listed, and has other arrows than the list gives it.
- A sheet on the way whose own box isn't in the folder isn't headed with the list's title.
- The area's own box has other arrows than the list now gives it, once bundles are expanded.
- That box isn't marked with just the differences that the list now gives it, because you've added one or mended one. Older tags, and new differences further down, are no obstacle.

Then move your own file away, or draw the wider area that the message names. Or, to keep more stamps, draw into another folder, copy over the sheets that `changes` says to reissue, and remove those to withdraw.

Some lookalikes can't be told apart, so `--only` takes one for the other:
- Two steps on one sheet with the same title and the same arrows.
- Above the area's own box, a step that takes the number and the title of another, if neither the kept sheet nor the list has both. It looks like the old step with new arrows.
- Two activities with the same title, if the sheet that has their box isn't in the folder.

Those sheets are read from their boxes, tooltips, labels and notes. Added classes, added tooltips and namespace prefixes make no difference to any `draw`, and a name may have any sign, such as `→`, `+` or `=`. But a drawn sheet can't settle these:
- A bundle's note reads the same for one member `Resin + hardener` as for the two members `Resin` and `hardener`. It's read as the list now has it, unless a line at that box, or a difference on that sheet, names them the other way. So splitting or joining such a member can go unnoticed, though `changes` lists it.
- The note `A = B = C` may be for the bundle `A` or the bundle `A = B`. If the sheet has both names, it's taken for the one that the list declares, or else the longer.
- If a changed note can be cut into the box's names in several ways, one of them is chosen, and an unchanged box may then be refused. So may one whose tooltip can be cut into two of the sheet's labels in several ways, which takes names such as `Tube → A1 input: Tube`, or that has an added tooltip worded just like a line between two of those labels.

## What's proved and what's tested

The proofs start from the activities, numbers, arrows and bundles that were read from the list, and stop before the SVG is written. They're about runs that finish. That the program doesn't stop on a valid list is only tested.

They're also about sheets that are all drawn from one list. That the sheets which `--only` keeps still agree with the new ones, and link to the right activities, is only tested, apart from what's under Kept sheets.

**Proved**
- **Sides.** In the layout, every line meets its box on the side of its role, squarely and from outside. The boxes go down the diagonal, and don't overlap. Drawing the layout as SVG, with its curves and arrowheads, is only tested, and so is which edge of the sheet an outside arrow ends on.
- **Bundles.** A bundle expands to just the plain arrows that are inside it, at any depth.
- **Connections.** Each box has the arrows that its activity lists. The layout has a line from an output to every other box's arrow that takes it, and to no other box. The lines at a detail sheet's edge are for just the arrows that cross it, by the rules under "The list". The lines at the edge of A-0 are only tested, and so is that forks and joins suggest no other connection.
- **Differences.** With bundles expanded, the differences found are exactly the arrows that are on a box but not at its detail sheet's edge, or the other way round, role by role. An arrow that steps only pass on is no exception: if no step first makes it, or none finally takes it, it crosses the edge and is compared.
- **Marks.** Just the arrows that differ, and the bundles that hold one, are chosen for a mark. One that's added is marked at the edge. One that disappears is marked at its box, and gets a stub at the edge. A box gets a warning just if its detail sheet differs from it. Placing and drawing the marks, their tags and sentences, the count on a box, the report and the exit code are only tested.
- **Steps.** The activities form one tree, and ordering them changes nothing but the order of each one's steps. Just the activities that have steps get a detail sheet, with one box for each step. That the order follows the flow is only tested.
- **References.** Following an activity's number down from the top, one position on each sheet, leads to that activity. Two activities never share a number, and none has two. A box has the number of its detail sheet, whose parent's number is that of the sheet with the box, and each sheet's file is named by its number. Putting those numbers in the headings, boxes and links is only tested.
- **Fixed numbers.** A step's number is its parent's and one more position. That's its fixed position if it has one, and otherwise counts on from the highest fixed or retired one. No step has another's position under the same parent, or a retired one. Reading the numbers in brackets and on `retired:` lines is only tested, and so is refusing one that doesn't continue its parent's, or has too many digits.
- **Sheets that changed.** Given both lists' drawn sheets, those chosen to reissue are just the ones that are new or differ in any byte, and those to withdraw are just the ones that are gone. Their order, printing them, the lines about activities and the exit code are only tested.
- **Files.** A file is only removed if it has been recognized as one of this program's sheets, and the recognizing is over before any is removed. A sheet is only written under its own name, and only if that's free. No other code changes a file, and no command but `draw` does. Recognizing a sheet, and telling it from a renamed copy, is only tested, and so is that every old sheet goes and every new one is written.
- **Areas.** Each sheet that `--only` writes is, byte for byte, the one that a full `draw` makes of that list. It never writes or removes a sheet outside the area, which is just that activity's sheet and those below it, and never A-0. Keeping your own files and copies rests on recognizing sheets, as under Files. Refusing a number that has no sheet is only tested, and so are the area's report and exit code.
- **Kept sheets.** Given the sheets above an area, no file is removed or written until each of them has been found missing, or has passed a comparison. To pass, it has to read back as whole, with the box on the way. That box has to read back with the same title as on a new drawing, and the area's own box with the same differences. Choosing those sheets and reading them back are only tested, and so are comparing arrows and headings, and going ahead when nothing is wrong.

src/agreement.stet defines a right sheet for these proofs, and `stet prove --list-claims` prints every claim.

**Checked on every run:** the search for the order of flow gives every step a place. If it didn't, the program would stop before writing anything.

**Only tested**
- Reading the list: indents, quotes, where a bundle's name ends, mistakes, and which spellings are one name, including where case counts.
- test/read_back.py draws the example, some awkward lists and 120 random processes, half of them again with fixed and retired numbers, reads the SVG files back, and compares them with a separate model, test/model.py. It checks:
  - every word of the headings, boxes, labels, notes and reports, and every link
  - that each line joins the right ends on the right sides, and that following its ink leads nowhere else
  - that each label is beside its own arrow, and each ring, stub and tag is at the arrow that differs
  - that only an arrow in a loop runs backward, and that it goes over or under as it should
  - that no line runs through a box or a label, no text overlaps or leaves the page, and each line has its color in the key
- What `number` prints, and that it draws the same sheets. test/revisions.py checks both on 40 random lists and a revision of each, and compares what `changes` prints with the model and with the files that `draw` writes. It also draws each area of one list among the other's stamped sheets, and checks every file, the report and any refusal.
- Text is measured as Helvetica. Characters outside ASCII are estimated, and only a few of them are tested. A long word of unusually wide ones, such as Ш, í or ①, can stick out of its box.
- Two runs into one folder take turns, and a run that's cut short never leaves old sheets beside new ones, apart from those outside its area. It may leave only some of either, so draw again.
