# Four Sided Process Sheets

Draws manufacturing activities on a diagonal, in the manner of IDEF0. Inputs enter a box on the left, rules at the top and equipment at the bottom, and outputs leave on the right. Each activity that has steps gets a detail sheet, and every arrow that differs between a box and its detail sheet is marked.

    stet build                                      # writes tmp/main
    tmp/main draw examples/pump.txt -o tmp/sheets   # then open tmp/sheets/A-0.svg in a browser
    tmp/main check examples/pump.txt                # lists the activities, and draws nothing

Both commands print the differences. The example has two on purpose:

    D1 (line 19): The equipment "X-ray station" on detail sheet A2 isn't on its box.
    D2 (line 47): The rule "Label artwork" on box A4 disappears on its detail sheet.
    4 sheets, 2 differences

The exit code is 0 if the sheets agree, 1 if they differ (they're still drawn), 2 if the list or the command line is wrong, and 3 if the output can't be written.

## The list

    # A bundle is one name for several arrows, and may hold other bundles.
    bundle Device master record: Drawings, Test limits

    - Make pump
      input: Parts, "Screws, M3"
      rule: Device master record
      output: Tested pump
      equipment: Line 1

      - Assemble
        input: Parts, "Screws, M3", Pump for rework
        rule: Drawings
        output: Pump
        equipment: Line 1
      - Test
        input: Pump
        rule: Test limits
        output: Tested pump, Pump for rework

There's one top activity. Indent its arrows and steps below it with spaces, and theirs below them. Put quotes around a name that has a comma.

Arrows connect by name, whatever their case and spacing. An output goes to every other box on its sheet that takes it, in any role, so give each state of a part a name of its own. An arrow crosses the sheet's edge if nothing on the sheet is at its other end, or if the parent box has it in the same role.

Each step is drawn after those that feed it. Steps that form a loop keep their order in the list, and the arrows that run backward are the feedback.

## The sheets

`A-0.svg` shows the top activity, A0, alone. `A0.svg` shows its steps A1, A2 and so on, and `A2.svg` shows A2.1 and A2.2. A blue box links to its detail sheet, whose heading links back. Pointing at a line shows both of its ends. Lines fork and join on a curve, and a square crossing isn't a connection.

| Difference | On the parent sheet | On the detail sheet |
|-|-|-|
| An arrow disappears | a red ring where it meets the box | a dashed stub that ends in a cross |
| An arrow is added | it's counted on the box | a red line with a ring at the edge |

Each has a tag such as D2, and is explained below both diagrams.

Drawing into a folder again removes the sheets that were drawn there before, including any edits to them, since activities may have been renumbered. Other files are kept, and so are sheets that you've renamed to something other than a number.

## What's proved and what's tested

**Proved**
- Given the arrows on a box and the outside arrows on its detail sheet, the differences found are exactly the arrows that one has and the other lacks, role by role, after bundles are expanded. Expanding a bundle, finding the outside arrows and drawing the marks are only tested.
- Counting boxes down from the top by the positions in an activity's number leads to that activity. Writing the number out, and the links and file names made from it, are only tested.
- A file is only removed after it has been recognized as one of this program's sheets, and a sheet is only written under a name that's free. Recognizing a sheet is only tested.

**Checked on every run:** each arrow meets the side of its role, squarely and from outside the box. If one didn't, the program would stop before writing anything.

**Only tested**
- test/read_back.py reads random processes back from their SVG files, and compares the boxes, arrows, sides, marks and links with a separate model. It also follows the ink, to see that no fork or join suggests a connection that isn't there.
- On random processes, no line runs through a box or a label, no labels overlap, and feedback goes over or under as it should. Text is measured as Helvetica, and letters outside the Latin alphabet are estimated.
- Only an arrow in a loop runs backward.
- Two runs into one folder take turns, and a run that's cut short never leaves old sheets beside new ones.
