# Notes

## Open questions about the spec
- **May an arrow change its role between a box and its detail sheet?** IDEF0 allows that, but the spec ties each arrow to its role. So it counts as two differences: one arrow disappears, and another is added.
- **Does "orders activities" mean that the list's order may change?** It's taken to mean so. An activity is moved after those that feed it, and its number follows the diagonal. So adding an arrow can renumber sheets.
- **Does "one SVG per level" mean one for each depth?** It's taken to mean one for each activity that has steps, and one more that shows the top activity alone.
- **Does an activity that takes and makes the same arrow feed itself?** It's taken not to, since that would hide an arrow that its parent lacks.

## Rules that must always hold
1. Every arrow meets the side that belongs to its role: inputs on the left, rules on top, outputs on the right and equipment at the bottom.
2. The outside arrows on a detail sheet match those on its parent box once bundles are expanded, or each difference is marked. Nothing that matches is marked.
3. A sheet reference always leads to the right activity.
4. The sheets show every activity and arrow that I listed, and following a line never leads to a box that doesn't get that arrow.
5. An arrow only runs backward if it's part of a loop. Then it goes over the row to a rule, and under the row to an input or equipment.
6. I can read everything: no line runs through a box or a label, and no labels overlap.
7. No file of mine is replaced or removed, apart from sheets that this program drew.
