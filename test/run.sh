#!/bin/sh
# Runs the built program, $PROGRAM, in an empty folder.
set -eu

flue() {
  "$PROGRAM" --height 8 --diameter 150 --liner clay --insulation 0 \
    --outside 0 --gas 200 --moisture 20 "$@"
}

expect_text() {
  grep -qF -- "$2" "$1" || { echo "expected '$2' in $1, but got: $(cat "$1")"; exit 1; }
}

flue > printed
expect_text printed 'Condensation onset: 1.6 m (cell 17 of 80)'
expect_text flue.svg 'Condensation starts 1.6 m above the stove'

# The picture can go down a pipe, as with `--out >(convert)`.
flue --out /dev/fd/3 3>&1 > printed | cat > piped.svg
cmp piped.svg flue.svg
expect_text printed 'Condensation onset: 1.6 m (cell 17 of 80)'

# A picture on standard output has it to itself, whatever name leads there, and the words aren't lost.
expect_apart() {
  cmp shown.svg flue.svg && cmp errors printed || { echo "with --out $1"; exit 1; }
}

ln -s /dev/stdout link.svg
for out in /dev/stdout /dev/fd/1 link.svg; do
  flue --out "$out" 2> errors | cat > shown.svg
  expect_apart "$out, to a pipe"
done

for out in /dev/stdout /dev/fd/1 link.svg shown.svg; do
  flue --out "$out" 2> errors > shown.svg
  expect_apart "$out, to a file"
done

# A name for another format is refused, even if it isn't UTF-8 or is a pipe's.
mkfifo pipe.ppm
for out in "$(printf 'M\374ller.Pdf')" pipe.ppm; do
  code=0
  flue --out "$out" 2> errors || code=$?
  test "$code" -eq 2 && test ! -f "$out" || { echo "with --out $out"; exit 1; }
  expect_text errors 'flue: --out: the picture is SVG'
done

# The most cells that a flue can have still make a small picture.
flue --height 100 --cell 1 > printed
expect_text printed 'Wet band: 1.606 m to 100 m'
test "$(wc -c < flue.svg)" -lt 200000

# So do they in nine stretches, with a band a millimeter thick in every other one.
flue --height 100 --cell 1 --gas 250 --burn-rate 20 --insulation 200 \
  --stretch 1,400,steel,200,20 --stretch 1.001,400,steel,0,outside \
  --stretch 2,400,steel,200,20 --stretch 2.001,400,steel,0,outside \
  --stretch 50,400,steel,200,20 --stretch 50.001,400,steel,0,outside \
  --stretch 99,400,steel,200,20 --stretch 99.001,400,steel,0,outside > printed
test "$(grep -c 'Wet band' printed)" -eq 4
expect_text printed 'Wet band: 50 m to 50.001 m'
expect_text flue.svg '>50 m to 50.001 m<'
test "$(wc -c < flue.svg)" -lt 200000

# So do they on a shared scale, which changes no word.
flue --height 100 --cell 1 > plain
flue --height 100 --cell 1 --scale -20.5,150.5 > printed
cmp plain printed
expect_text flue.svg '>-20.5 °C or colder<'
test "$(wc -c < flue.svg)" -lt 200000

# An answer that can't be printed is an error.
if [ -c /dev/full ]; then
  code=0
  flue > /dev/full 2> errors || code=$?
  test "$code" -eq 1
  expect_text errors "flue: couldn't print the result"

  code=0
  flue --out /dev/stdout > shown.svg 2> /dev/full || code=$?
  test "$code" -eq 1
fi

"$PROGRAM" --help > printed
expect_text printed usage
expect_text printed 'give --stretch up to eight times'
expect_text printed '--scale COLD,HOT'
expect_text printed 'The darkest blue is then COLD'
