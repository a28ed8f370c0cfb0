# How an infusion pump is made. Some arrows disagree on purpose, to show the marks.

bundle Device master record: Drawings, Work instructions, Test limits, Label artwork
bundle Components: Bare boards, Electronic parts, Housings
bundle Production line: SMT line, Assembly cell, Test rig

- Make infusion pump
  input: Components
  rule: Device master record, Production order
  output: Released pump, Device history record, Scrap
  equipment: Production line, Quality inspector

  - Inspect incoming parts
    input: Components
    rule: Drawings, Production order
    output: Board kit, Accepted housings, Scrap
    equipment: Quality inspector

  - Build control board
    input: Board kit
    rule: Work instructions, Corrective action
    output: Control board
    equipment: SMT line

    - Print solder paste
      input: Board kit
      rule: Work instructions, Stencil offset
      output: Pasted board
      equipment: SMT line
    - Place and reflow
      input: Pasted board, Board for touch-up
      rule: Work instructions, Corrective action
      output: Soldered board
      equipment: SMT line
    - Inspect joints
      input: Soldered board
      rule: Work instructions
      output: Control board, Stencil offset, Board for touch-up
      equipment: X-ray station

  - Assemble pump
    input: Control board, Accepted housings, Pump for rework
    rule: Work instructions, Drawings
    output: Assembled pump
    equipment: Assembly cell

  - Test and release
    input: Assembled pump
    rule: Test limits, Label artwork
    output: Released pump, Device history record, Pump for rework, Corrective action
    equipment: Test rig, Quality inspector

    - Calibrate flow rate
      input: Assembled pump
      rule: Test limits
      output: Calibrated pump, Test results
      equipment: Test rig
    - Test occlusion alarm
      input: Calibrated pump
      rule: Test limits
      output: Tested pump, Test results, Pump for rework
      equipment: Test rig
    - Review records and release
      input: Tested pump
      rule: Test results
      output: Released pump, Device history record, Corrective action
      equipment: Quality inspector
