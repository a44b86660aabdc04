#!/bin/sh
# Runs the built program, $PROGRAM, on files of up to 2,000 characters that each make one kind of
# work grow as fast as it can. Every one has to get a report within about ten seconds.
# --decimals only adds to the work, so they all have it.
set -eu
formula=$(mktemp)
trap 'rm -f "$formula" "$formula.out"' EXIT
failures=0

# Takes a name and a formula. If it has a signal `flag`, that has to be proved.
try() {
  printf '%s' "$2" > "$formula"
  [ "$(wc -c < "$formula")" -le 2000 ] || { echo "$1: the file is too long"; exit 1; }
  start=$(date +%s)
  timeout 12 "$PROGRAM" --full --decimals 2 "$formula" > "$formula.out" || true
  summary=$(tail -n 1 "$formula.out" | grep 'proved, .* reversed, .* undecided$') || summary=FAILED
  if grep -q '^flag: [^p]' "$formula.out"; then summary=FAILED; fi
  [ "$summary" != FAILED ] || failures=$((failures + 1))
  echo "$1: $summary in $(($(date +%s) - start)) s"
}

# Prints a text once for each number from 1 to a count, with the number for @ and one less for ~.
repeat() {
  awk -v count="$1" -v text="$2" 'BEGIN {
    for (i = 1; i <= count; i++) { s = text; gsub(/@/, i, s); gsub(/~/, i - 1, s); printf "%s", s }
  }'
}

# Takes a count, what goes before, the middle, and what goes after.
nest() { echo "$(repeat "$1" "$2")$3$(repeat "$1" "$4")"; }

tower() { nest "$1" '(' "$2" ')^100'; }

flag='signal flag:whole 0 to 1,increasing'
x="signal x:2 to 3,decreasing $flag"
n="signal x:whole 2 to 30,decreasing $flag"
xy='signal x:0 to 9,increasing signal y:0 to 9,increasing'
xn='signal x:0 to 99,increasing signal n:whole 0 to 99,increasing'
unit="signal a0:0 to 1,increasing $flag"
rows="(0,1)$(repeat 109 ',(@,@.5)')"

# Long numbers: in bounds, in constants, in divisors and thresholds, and in the report itself.
try 'three powers' "$x score=flag+$(tower 3 x)"
try 'the tallest tower' "$x score=flag*$(tower 290 x)"
try 'a tower of a whole signal' "$n score=flag+$(tower 290 x)"
try 'a constant tower' "$x score=flag+x*$(tower 9 7/9)"
try 'a tower that is not used' "$x let big=$(tower 9 x) score=flag+x"
try 'towers in a divisor' "$xy score=y+1/($(tower 4 x)-$(tower 4 2.5))"
try 'towers in a threshold' "$x score=flag+if $(tower 4 x)>$(tower 4 2.5) then 1 else 0"
try 'a ratio of long integers' "$n score=flag+((x^100)^100)^60/(((x+1)^100)^100)^60"
try 'a ratio of long constants' "$x score=flag+x*$(tower 3 7)/($(tower 3 5)+1)"
try 'long integers to round' "$n let a=((x^100)^100)^30 score=flag+a*a-a"
try 'squares' "$x let a0=x $(repeat 110 'let a@=a~*a~ ') score=flag+a110"
try 'constant squares' "$x let a0=7/9 $(repeat 100 'let a@=a~*a~+1 ') score=flag+x*a100"
try 'reciprocals' "$x let a0=x $(repeat 100 'let a@=a~+1/a~ ') score=flag+a100"
try 'cubics' "$unit $(repeat 75 'let a@=a~^2*(3-2*a~) ') score=flag+a75"
try 'chaos' "$unit $(repeat 80 'let a@=4*a~*(1-a~) ') score=flag+a80"
try 'a long range' "signal x:0 to $(repeat 1800 7),increasing score=x^100-x^99+x^50"
try 'long coefficients' "$xy let p=0$(repeat 100 '+x^@/(@^100)^9') score=p*p-p*x-p*p*y"
try 'long weights' "$xy let a0=x $(repeat 65 'let a@=(a~+y)*(7/9)^99 ') score=if a65>y then 1 else 0"
try 'a long way to blame' "$x let a=((x/7)^100)^40 score=flag+a$(repeat 900 '*1')"

# Many terms, thresholds, divisions or signals.
try 'steps of steps' "$xn steps t=$rows score=$(nest 200 't(' 'x+n' ')')"
try 'a sum of steps' "$xn steps t=$rows score=0$(repeat 75 '+t(x*n+@)')"
try 'curves of curves' "$xn curve t=$rows,(110,0) score=$(nest 200 't(' 'x+n' ')')"
try 'a long condition' "$xy score=if x>0$(repeat 100 ' and x^@+y>@') then 1 else 0"
try 'copies of a threshold' "$xy score=0$(repeat 55 '+(if x>1 then y^4-4*y^2+4 else 0)')"
try 'divisions' "$xy score=x+y$(repeat 100 '+1/(x^24-y^2-@)')"

try 'layers' "$unit $(repeat 55 'let a@=2*a~*a0/(a~+a0+0.01) ') score=flag+a55*(1.9-a55)"

many=$(repeat 55 'signal s@:0 to 2,increasing ')
try 'hard signals' "$many $flag let s=(0$(repeat 55 '+s@'))/30 score=flag+s^5/5-4*s^3/3+4*s"
try 'towers of signals' "$many $flag score=flag-$(tower 4 "1$(repeat 55 '+s@')")"
try 'steps of signals' "$(repeat 25 'signal s@:whole 0 to 9,increasing ')
  steps t=(0,1)$(repeat 55 ',(@,@.5)') score=$(nest 160 't(' "0$(repeat 25 '+s@')" ')')"

# Logarithms, roots and exponentials: vast values, ties that no digits settle, and many calls.
wide="signal x:0 to 1000000,decreasing $flag"
tie='(ln(4)-2*ln(2))'
try 'a tower of exponentials' "$wide score=flag+exp(exp(exp(x)))"
try 'the tallest exponentials' "$x score=flag+$(nest 290 'exp(' x ')')"
try 'exponentials that cancel' "$xn score=exp(exp(exp(x+n)))-exp(exp(exp(x+n)-1))"
try 'a tower of roots' "$x score=flag+$(nest 250 '(' x ')^99.5')"
try 'nested logarithms' "$xn score=$(nest 290 'ln(1+' 'x*n' ')')-x/99999"
try 'nested roots' "$xn score=$(nest 200 'sqrt(x+' 'x*n' ')')-x/9"
try 'far decay' "signal x:70000 to 99999,increasing $flag score=flag+exp(-x)"
try 'much far decay' "signal x:99 to 999,increasing $flag score=flag$(repeat 130 '+exp(-@*x)')"
try 'a long exponent' "$xy score=(x+y)^0.$(repeat 900 7)-(x+y)^0.$(repeat 899 7)"
try 'roots of long numbers' "$n score=flag+(((x^100)^100)^9)^0.001+sqrt((x^100)^100+1)"
try 'a logarithm of a tower' "$x score=flag+ln($(tower 4 x))+log10($(tower 3 10))"
try 'a logarithm near 1' "$x score=flag+ln(1+1/((x^100)^100)^9)*((x^100)^100)^9"
try 'a tie' "$xy score=x*y*$tie"
try 'a tie in a divisor' "$xy score=x+y$(repeat 60 '+1/(ln(@^2)-2*ln(@)+x*0)')"
try 'many ties' "$xn score=0$(repeat 45 '+(if x+n<@ then ln(@^2) else 2*ln(@))')"
try 'many calls to compare' "$xy score=x*(0$(repeat 75 '+ln(@+y)-ln(@+x*y)'))"
try 'irrational thresholds' "$xy score=0$(repeat 45 '+(if ln(1+x*y)==@/9 then 1 else 0)')"
try 'ties of signals' "$many $flag score=flag+$tie*(0$(repeat 30 '+s@^0.3'))"

# Rounding: halves that no digits settle, scores that agree for long, and pages that can't be moved.
bits=$(repeat 45 'signal s@:whole 0 to 1,decreasing ')
sum="0$(repeat 45 '+s@')"
try 'many halves' "$bits score=ln(2)/ln(256)+$sum"
try 'many close scores' "$bits score=1/3+($sum)*(0.1^100)^50"
try 'many wide ranges' "$bits score=exp(-exp(99))^0.000001+5*($sum)"
try 'a half and a close score' "$n score=flag+ln(2)/ln(256)+x*(0.1^100)^3"
try 'ties on rounder pages' "signal x:0 to 1,increasing score=if x<1/3 then ln(4) else if x==1/3 then 0 else 2*ln(2)"

# Small values and blame: many combinations that show nothing, and jumps that no digits measure.
far=$(repeat 30 'signal s@:0 to 999999,increasing ')
try 'nothing at small values' "$far $flag score=flag+$tie*(0$(repeat 30 '+ln(1+s@)'))"
try 'many tied jumps' "$(repeat 20 'signal s@:0 to 1,increasing ')
  score=0$(repeat 20 '+(if s@<0.95 then ln(4) else 2*ln(2)-sqrt(s@-0.95))')"
try 'many skipped arms' "$(repeat 20 'signal s@:0 to 1,increasing ')
  score=0$(repeat 20 '+(if s@<0.95 then ln(4) else 2*ln(2)-(s@-0.95))')"
try 'many forks' "signal x:whole 0 to 1,increasing
  score=$(repeat 65 'if x<@/99 then ln(4) else ')2*ln(2)+65/99-x"
try 'many rows to cross' "signal x:whole 0 to 1,increasing steps t=$rows,(110,0)
  score=t(200*x)*(0$(repeat 90 '+ln(@+x)'))"

[ "$failures" = 0 ] || { echo "$failures failed"; exit 1; }
