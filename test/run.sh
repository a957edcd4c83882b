#!/bin/sh
# Tests the output and exit codes of the built program, $PROGRAM. It runs in an empty folder.
set -e

# Runs a command, saves what it prints in the files out and err, and checks its exit code.
expect_exit() {
  expected_code=$1
  shift
  code=0
  "$@" > out 2> err || code=$?
  if [ "$code" != "$expected_code" ]; then
    echo "$*: expected exit code $expected_code, but got $code: $(cat err)"
    exit 1
  fi
}

expect_text() {
  grep -qF -- "$2" "$1" || { echo "expected '$2' in $1, but got: $(cat "$1")"; exit 1; }
}

printf 'lot,season,seed parent,pollen parent\nA\nB\nC,2020,B,A\n' > book.csv
expect_exit 0 "$PROGRAM" book.csv C --text
expect_text out 'C = B × A'

# Another name for the notebook is still the notebook.
cp book.csv before.csv
ln -s book.csv link
expect_exit 2 "$PROGRAM" book.csv C -o link
expect_exit 2 "$PROGRAM" link C -o book.csv
ln book.csv hard_link
expect_exit 2 "$PROGRAM" book.csv C -o hard_link
expect_exit 2 "$PROGRAM" - C -o book.csv < book.csv
expect_text err 'would overwrite the notebook'
cat book.csv | expect_exit 2 "$PROGRAM" - C -o book.csv
expect_text err "isn't a chart"
tr , ';' < book.csv | expect_exit 2 "$PROGRAM" /dev/stdin C -o book.csv
expect_text err "isn't a chart"
cmp book.csv before.csv

# The shell hands over a long here-string as a temporary file, and not as a pipe.
{ cat book.csv; seq -f 'L%g,2020,A,self' 5000; } > long.csv
cp long.csv before.csv
expect_exit 2 bash -c '"$PROGRAM" - L1 -o long.csv <<< "$(cat long.csv)"'
expect_text err "isn't a chart"
cmp long.csv before.csv

# A file that's far larger than memory is refused like any other.
truncate -s 100G huge
expect_exit 2 "$PROGRAM" book.csv C -o huge
expect_text err "isn't a chart"
rm huge

# Devices and pipes are written, and so is a stream that adds to a file.
expect_exit 0 "$PROGRAM" book.csv C -o /dev/null
mkfifo pipe
timeout 60 cat pipe > piped &
expect_exit 0 "$PROGRAM" book.csv C --text -o pipe
wait
expect_text piped 'C = B × A'
echo earlier > log
"$PROGRAM" book.csv C --text -o /dev/stdout >> log
"$PROGRAM" book.csv A --text -o /dev/stderr 2>> log
test "$(grep -c -e earlier -e Undated log)" = 3
expect_exit 2 sh -c '"$PROGRAM" book.csv C -o log >> log'
expect_exit 2 sh -c 'cat book.csv | "$PROGRAM" - C -o /dev/stdout >> book.csv'

expect_exit 0 "$PROGRAM" book.csv A -o chart.svg
expect_exit 0 "$PROGRAM" - C -o chart.svg < book.csv
expect_text chart.svg 'Breeding scheme of C'

expect_exit 2 "$PROGRAM" missing C
expect_text err 'no such file or folder'

expect_exit 0 "$PROGRAM" --help
expect_text out usage
