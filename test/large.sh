#!/bin/sh
# Charts notebooks far larger than any breeder's, to catch deep recursion and quadratic time.
set -e

# Writes a line of 100,000 lots after L0, each with the pollen parent that the awk expression gives.
line_with_pollen() {
  awk "BEGIN {
    print \"lot,season,seed parent,pollen parent\nR\nL0\"
    for (n = 1; n <= 100000; n++) printf \"P%d\nL%d,%d,L%d,%s\n\", n, n, 2000 + n / 100, n - 1, $1
  }" > book.csv
  timeout 60 "$PROGRAM" book.csv L100000 -o chart.svg
  timeout 60 "$PROGRAM" book.csv L100000 --makeup -o makeup.svg
}

line_with_pollen '"self"'
grep -q '>Selfed, 100,000 generations<' chart.svg
grep -q '>S100000<' makeup.svg

line_with_pollen '"R"'
grep -q '>Backcrossed, 99,999 generations<' chart.svg
grep -q '>BC99999F1<' makeup.svg
grep -q '>&gt;99.9%<.*>R<' makeup.svg

line_with_pollen '"P" n'
test "$(grep -c 'class="cross"' chart.svg)" = 100000
test "$(grep -c 'class="bar"' makeup.svg)" = 100001

# Each lot is crossed to its own parent, so there are far too many paths to follow one at a time.
line_with_pollen '(n == 1 ? "R" : "L" (n - 2))'
grep -q '>66.7%<.*>L0<' makeup.svg

line_with_pollen '(n % 2 ? "?" : "sib")'
grep -q '>&gt;99.9%<.*>unknown pollen<' makeup.svg

line_with_pollen '(n % 4 ? "sib" : "self")'
timeout 60 "$PROGRAM" book.csv L100000 --short -o short.svg
grep -q '>Inbred, 100,000 generations<.*>75,000 by sibling cross<' short.svg
timeout 60 "$PROGRAM" book.csv L100000 --short --makeup --text -o short.txt
grep -q 'L100000 .S25000. = L0 inbred for 100,000 generations, 75,000 by sibling cross,' short.txt

# Writes 100,000 crosses, each to a new founder from the year that the first awk expression gives.
# The founder bears the seed if the second is true.
crosses_to_founders() {
  awk "BEGIN {
    print \"lot,season,seed parent,pollen parent\nL0\"
    for (n = 1; n <= 100000; n++) {
      parents = ($2) ? \"P\" n \",L\" (n - 1) : \"L\" (n - 1) \",P\" n
      printf \"P%d,%s\nL%d,%d,%s\n\", n, ($1), n, 9000 + n / 200, parents
    }
  }" > book.csv
  timeout 30 "$PROGRAM" book.csv L100000 -o chart.svg
  test "$(grep -c 'class="cross"' chart.svg)" = 100000
}

# The founders are of one age, ever older or ever newer, and on the right, the left or both sides.
for year in 2000 'sprintf("%04d-%d", 8999 - n / 12, 12 - n % 12)' '1000 + int(n / 13)'; do
  for bears_seed in 0 1 'n % 2'; do
    crosses_to_founders "$year" "$bears_seed"
  done
done

# A bushy tree, whose 50,000 founders each have a line that passes all 50,000 crosses of another.
awk 'BEGIN {
  print "lot,season,seed parent,pollen parent\nL0\nX,2003,L50000,T1"
  for (n = 1; n <= 50000; n++) printf "P%d\nL%d,2001,L%d,P%d\nT%d,2000\n", n, n, n - 1, n, 49999 + n
  for (n = 1; n < 50000; n++) printf "T%d,2002,T%d,T%d\n", n, 2 * n, 2 * n + 1
}' > book.csv
timeout 30 "$PROGRAM" book.csv X -o chart.svg
test "$(grep -c 'class="cross"' chart.svg)" = 100000
