#!/bin/sh
# Tests the output and exit codes of the built program, $PROGRAM. It runs in an empty folder.
set -eu

# Runs a command, saves what it prints in the files out and err, and checks its exit code.
expect_exit() {
  expected_code=$1
  shift
  code=0
  "$@" > out 2> err || code=$?
  if [ "$code" != "$expected_code" ]; then
    echo "$*: expected exit code $expected_code, but got $code: $(cat err)"
    exit 1
  fi
}

expect_text() {
  grep -qF -- "$2" "$1" || { echo "expected '$2' in $1, but got: $(cat "$1")"; exit 1; }
}

project=$(dirname "$0")/..

# README.md begins with a list, the commands that draw it, and what they print.
readme_block() {
  awk -v wanted="$1" '
    /^    / { if (!inside) block++; if (block == wanted) print substr($0, 5) }
    { inside = /^    / }' "$project/README.md"
}
mkdir examples
readme_block 1 > examples/small.txt
diff "$project/examples/small.txt" examples/small.txt
expect_exit 1 "$PROGRAM" $(readme_block 2 | sed -n 's|^tmp/main ||p')
readme_block 3 | diff - out

example=$project/examples/pump.txt
expect_exit 1 "$PROGRAM" draw "$example" -o pump
cat > expected <<'END'
D1 (line 19): The equipment "X-ray station" on detail sheet A2 isn't on its box.
D2 (line 47): The rule "Label artwork" on box A4 disappears on its detail sheet.
4 sheets, 2 differences
END
diff expected out
test "$(LC_ALL=C ls pump | tr '\n' ' ')" = "A-0.svg A0.svg A2.svg A4.svg "

expect_exit 1 "$PROGRAM" check "$example"
expect_text out '    A4.3 Review records and release'

# A chain of 20,000 steps on one sheet, listed backward.
awk 'BEGIN {
  print "- Top\n  input: part 0\n  rule: plan\n  output: part 20000"
  for (i = 20000; i > 0; i--)
    print "  - Step " i "\n    input: part " i - 1 "\n    rule: plan\n    output: part " i
}' > long
expect_exit 0 "$PROGRAM" draw long -o chain
expect_text chain/A0.svg 'A19999 output: part 19999 → A20000 input: part 19999'

# Fixing all those numbers changes no sheet, and a new first step then changes just one.
expect_exit 0 "$PROGRAM" number long
mv out fixed
expect_text fixed '  - [A20000] Step 20000'
expect_exit 0 "$PROGRAM" changes long fixed
printf '  - Issue plan\n    output: plan\n' >> fixed
expect_exit 1 "$PROGRAM" changes long fixed
printf 'A20001 added "Issue plan"\nReissue: A0\nWithdraw: none\n' | diff - out

# An area is drawn below the long sheet, which is read back and left as it was.
printf '  - Last\n    - Detail\n' >> long
expect_exit 0 "$PROGRAM" draw long -o chain
echo '<!-- Approved -->' >> chain/A0.svg
printf '    - New detail\n' >> long
expect_exit 0 "$PROGRAM" draw long -o chain --only A20001
expect_text chain/A20001.svg 'New detail'
expect_text chain/A0.svg Approved

# A kept note of 5,000 members with signs in them is read back, in another order than the list's.
kit() {
  awk -v first="$1" -v step="$2" 'BEGIN {
    printf "bundle Mix = 1: Base"
    for (i = 0; i < 5000; i++) printf ", Resin %d + hardener = →", first + i * step
    print "\n- Top\n  - Mix\n    input: Mix = 1\n    - Stir\n      input: Mix = 1"
  }' > kit
}
kit 1 1
expect_exit 1 "$PROGRAM" draw kit -o mix
kit 5000 -1
expect_exit 0 "$PROGRAM" draw kit -o mix --only A1
kit 2 1
expect_exit 3 "$PROGRAM" draw kit -o mix --only A1

expect_exit 2 "$PROGRAM" draw long -o unmade --only ''
test ! -e unmade

# A number that's too long for a file's name fails before any old sheet is removed.
awk 'BEGIN { for (i = 0; i < 200; i++) { print indent "- Step"; indent = indent " " } }' > deep
expect_exit 3 "$PROGRAM" draw deep -o pump
expect_text pump/A4.svg 'Test and release'

expect_exit 2 "$PROGRAM" check missing
expect_text err 'no such file or folder'

expect_exit 0 "$PROGRAM" --help
expect_text out usage
