#!/bin/sh
# Runs the built program on formulas that are as deep as it allows, or far larger than real ones.
set -eu

# Checks the last line of the report on the file `formula`, with the options in $3. A run that
# never ends is stopped.
expect_summary() {
  timeout 90 "$PROGRAM" ${3:-} formula > out 2>&1 || true
  [ "$(tail -n 1 out)" = "$2" ] || { echo "$1: expected '$2', but got: $(tail -n 5 out)"; exit 1; }
}

# Prints a printf format once for each number from 1 to a count. The format may use the number up to three times.
repeat() {
  awk -v count="$1" -v format="$2" 'BEGIN { for (i = 1; i <= count; i++) printf format, i, i, i }'
}

signals='signal x: 0 to 2000, increasing signal n: whole 0 to 2000, increasing'

{ repeat 1000 'signal s%d: 0 to 1, increasing\n'; echo 'score = 0'; repeat 1000 '+ %d * s%d\n'; } > formula
expect_summary 'a thousand signals' '1000 proved, 0 reversed, 0 undecided'

{ repeat 100 'signal s%d: 0 to 1, increasing\n'; echo 'score = 1'; repeat 100 '* (if s%d < 0.5 then 1 + s%d else 2 + s%d)\n'; } > formula
expect_summary 'a hundred branches' '100 proved, 0 reversed, 0 undecided'

{ echo "$signals steps tier = (0, 0)"; repeat 1000 ', (%d, %d)\n'; echo 'score = tier(x) * (1 + n)'; } > formula
expect_summary 'a thousand steps' '2 proved, 0 reversed, 0 undecided'

{ echo "$signals curve c = (0, 0)"; repeat 1000 ', (%d, %d)\n'; echo 'score = c(x) + c(n)'; } | sed 's/(777, 777)/(777, 775)/' > formula
expect_summary 'one dip in a thousand points' '0 proved, 2 reversed, 0 undecided'

{ echo 'signal n: whole 0 to 1, increasing steps t = (0, 0)'; repeat 1000 ', (%d, %d)\n'; echo ', (1001, -1) score = t(2000 * n)'; } > formula
expect_summary 'one step over a thousand rows' '0 proved, 1 reversed, 0 undecided'
grep -q 'takes its branch from 1000 to -1' out || { echo 'expected the last row to be blamed'; exit 1; }

{ repeat 200 'signal s%d: 0 to 1, increasing\n'; echo 'score = 0'; repeat 200 '+ (if s%d < 0.5 then ln(%d + s%d) else -1)\n'; } > formula
expect_summary 'two hundred cliffs' '0 proved, 200 reversed, 0 undecided'
[ "$(grep -c 'crossing this threshold' out)" = 200 ] || { echo 'expected each to be blamed'; exit 1; }

{ echo "$signals score = x"; repeat 4999 '+ x * n - x\n'; } > formula
expect_summary 'the deepest sum' '1 proved, 1 reversed, 0 undecided'

{
  echo "$signals score = x * (if 0"
  for group in $(seq 100); do echo '+ (0'; repeat 1000 "+ min(n, $group.%d1)\n"; echo ')'; done
  echo '> 5 then 2 else 1)'
} > formula
expect_summary 'a wide sum in a condition' '2 proved, 0 reversed, 0 undecided'

printf 'signal x: 2 to 3, decreasing\nsignal flag: whole 0 to 1, increasing\n' > formula
echo 'score = flag + (((x^100)^100)^100)^100' >> formula
expect_summary 'a tower of powers' '1 proved, 0 reversed, 1 undecided'

{ echo "$signals score = x"; repeat 1000 '+ ln(%d + x * n) - exp(-x / %d) + (x + n)^0.%d\n'; } > formula
expect_summary 'three thousand calls' '2 proved, 0 reversed, 0 undecided'

{ repeat 200 'signal s%d: 0 to 1/3, decreasing\n'; echo 'score = 0'; repeat 200 '+ ln(%d + s%d)\n'; } > formula
expect_summary 'two hundred counterexamples' '0 proved, 200 reversed, 0 undecided' '--decimals 20'

# The default effort only settles most of their digits.
expect_summary 'and more effort' '0 proved, 200 reversed, 0 undecided' '--decimals 20 --effort 3000'
if grep -E '(page [AB]|scores|goes).*[0-9](\.\.|/)' out; then echo 'expected only decimals'; exit 1; fi

# The two chains are equal where they meet, which is only seen by comparing them link by link.
chains() {
  awk -v count="$1" 'BEGIN {
    print "let a0 = x let b0 = 5"
    for (i = 1; i <= count; i++) printf "let a%d = ln(2 + a%d) let b%d = ln(2 + b%d)\n", i, i - 1, i, i - 1
    printf "score = n + if x < 5 then a%d else b%d\n", count, count
  }'
}

{ echo "$signals"; chains 300; } > formula
expect_summary 'long chains of calls' '2 proved, 0 reversed, 0 undecided'

{
  echo "$signals signal a0: 0 to 9, any"
  awk 'BEGIN { for (i = 1; i <= 9999; i++) printf "let a%d = sqrt(a%d)\n", i, i - 1 }'
  echo 'score = (x + n) * a9999'
} > formula
expect_summary 'the deepest calls' '2 proved, 0 reversed, 0 undecided'

{ echo "$signals score = x"; repeat 10001 '+ n\n'; } > formula
"$PROGRAM" formula 2> out && exit 1
grep -q 'more than 10000 operations deep' out
