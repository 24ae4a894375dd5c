#!/bin/sh
# Tests the output and exit codes of the built program, $PROGRAM. It runs in an empty folder.
set -eu

# Runs a command, saves what it prints in the files out and err, and checks its exit code.
expect_exit() {
  expected_code=$1
  shift
  code=0
  "$@" > out 2> err || code=$?
  if [ "$code" != "$expected_code" ]; then
    echo "$*: expected exit code $expected_code, but got $code: $(cat err)"
    exit 1
  fi
}

expect_text() {
  grep -qF -- "$2" "$1" || { echo "expected '$2' in $1, but got: $(cat "$1")"; exit 1; }
}

printf '%s\n' '  o' ' / \' 'o---o' > triangle.txt
expect_exit 0 "$PROGRAM" draw triangle.txt -o art
expect_text art/ornament.svg '</svg>'
expect_text art/key.svg '+1x +1y +1z = (1, 1, 1)'

# A frame far larger than any poster, made twice, is the same both times.
for folder in first second; do
  expect_exit 0 "$PROGRAM" generate --seed 5 --symmetry 6 --across 100 --down 100 -o "$folder"
  expect_text out 'Impossible: found'
done
cmp first/ornament.svg second/ornament.svg
cmp first/key.svg second/key.svg

# The most copies on the largest sheet have the key that they'd have without it.
largest='generate --seed 5 --symmetry 6 --across 200 --down 200'
expect_exit 0 "$PROGRAM" $largest -o pixels
expect_exit 0 "$PROGRAM" $largest --paper 10000x10000 --band 3000 --slack 3000 -o sheet
expect_text out 'Sheet 10000 x 10000 mm: 200 across, 200 down, beams 1.20 mm wide.'
expect_text sheet/ornament.svg 'width="10000mm" height="10000mm"'
cmp pixels/key.svg sheet/key.svg

# They have that key in the boldest ink that they allow too, just under 2.5 of a beam's 10 pixels.
expect_exit 0 "$PROGRAM" $largest --paper 10000x10000 --band 3000 --slack 3000 \
  --ink-width 0.3 -o bold
expect_text bold/ornament.svg 'stroke-width="2.49'
cmp pixels/key.svg bold/key.svg

# That key grows to hold its map, and it's also the key of the motif's drawing, in any colors.
expect_text sheet/key.svg '<svg x="40" y="140" width="96000" '
expect_exit 0 "$PROGRAM" generate --seed 5 --symmetry 6 --drawing five.txt -o five
expect_exit 0 "$PROGRAM" draw five.txt --across 200 --down 200 --ink transparent -o five
cmp pixels/key.svg five/key.svg

# Frames that are far too large to build are still measured, and refused.
expect_exit 2 "$PROGRAM" draw triangle.txt --gap 1000000 --length 1000000 --paper 10000x30 -o unmade
expect_text err '--band or --slack'
expect_exit 2 "$PROGRAM" draw triangle.txt --gap 1000000 --length 1000000 --paper 10000x10000 \
  --ink-width 5 -o unmade
expect_text err 'a quarter of a beam'
test ! -e unmade

expect_exit 0 "$PROGRAM" generate --radius 100 -o wide
expect_text out 'Impossible: found'
expect_exit 0 "$PROGRAM" generate --radius 100 --drawing wide.txt -o again
expect_exit 0 "$PROGRAM" draw wide.txt -o again
cmp wide/key.svg again/key.svg

# A triangle of side 40 that's ruled into cells holds 40 * 42 * 81 / 8 triangles, in 40 sizes.
awk 'BEGIN {
  for (row = 0; row <= 40; row++) {
    margin = sprintf("%" (81 - 2 * row) "s", "")
    if (row > 0) print margin " " slopes
    print margin beams "o"
    beams = beams "o---"
    slopes = slopes "/ \\ "
  }
}' > lattice.txt
expect_exit 0 "$PROGRAM" draw lattice.txt -o lattice
expect_text out 'Impossible: found 17,010 loops'
expect_text out 'Loop 40, in 1 place: +40x +40y +40z = (40, 40, 40)'

# Large values arrive whole. Two triangles and the gap are 1,002 steps of 500 pixels, and the ends
# of the beams and the margins add 40.
expect_exit 0 "$PROGRAM" draw triangle.txt --across 2 --gap 1000 --length 50 -o long
expect_text long/ornament.svg 'width="501040"'

# Bridges of the same length are compared along all of it.
expect_exit 0 "$PROGRAM" draw triangle.txt --down 2 --gap 1000 -o tall
expect_text out 'Impossible: found'

# The program's limits allow a drawing in a folder that isn't there when it starts.
expect_exit 0 "$PROGRAM" generate --drawing new/motif.txt -o new
expect_text new/motif.txt 'o---'

# They also allow a folder whose path ends in /., before it's there and after.
for folder in dotted/. dotted/./. dotted//. dotted/./ "$PWD/dotted/."; do
  rm -rf dotted
  expect_exit 0 "$PROGRAM" generate --drawing dotted/motif.txt -o "$folder"
  expect_exit 0 "$PROGRAM" draw triangle.txt -o "$folder"
  cmp art/key.svg dotted/key.svg
done

# A real disk keeps an edited drawing too, and a named pipe is refused without waiting on it.
expect_exit 0 "$PROGRAM" generate --drawing new/motif.txt -o new
echo '# mine' >> new/motif.txt
mkfifo pipe
for file in new/motif.txt unmade/../new/motif.txt pipe; do
  expect_exit 2 "$PROGRAM" generate --drawing "$file" -o unmade
  expect_text err 'pick another name'
  test ! -e unmade
done
expect_text new/motif.txt '# mine'

# On a real disk, a link in a picture's place is refused, even if it leads out of the folder.
mkdir links
cp triangle.txt links/mine.txt
for target in mine.txt ../triangle.txt "$PWD/triangle.txt" missing ornament.svg; do
  ln -s "$target" links/ornament.svg
  expect_exit 2 "$PROGRAM" draw links/mine.txt -o links
  expect_text err '"links/ornament.svg" is a symbolic link'
  rm links/ornament.svg
done

# So is a drawing that's a picture under another name, but one in a pipe is still read.
ln links/mine.txt links/key.svg
ln -s links/key.svg alias.txt
for file in links/mine.txt alias.txt; do
  for command in draw 'generate --drawing'; do
    expect_exit 2 "$PROGRAM" $command "$file" -o links
    expect_text err 'links/key.svg under another name'
  done
done
cmp triangle.txt links/key.svg
cat triangle.txt | expect_exit 0 "$PROGRAM" draw /dev/stdin -o links
cmp triangle.txt links/mine.txt

expect_exit 2 "$PROGRAM" draw missing -o art
expect_text err 'no such file or folder'

# If the verdict can't be printed, the pictures are still saved.
if [ -c /dev/full ]; then
  expect_exit 101 sh -c '"$PROGRAM" draw triangle.txt -o unprinted > /dev/full'
  expect_text err 'standard output'
  cmp art/key.svg unprinted/key.svg
fi

expect_exit 0 "$PROGRAM" --help
expect_text out usage
expect_text out '--ink-width MM'
