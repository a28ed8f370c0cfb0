# Four Sided Process Sheets

Draws manufacturing activities on a diagonal, with inputs, rules, outputs and equipment on separate sides, and checks that detail sheets agree with their parents.
