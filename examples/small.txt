- Make pump
  input: Parts
  output: Tested pump
  - Assemble
    input: Parts
    output: Pump
  - Test
    input: Pump
    rule: Test limits
    output: Tested pump
