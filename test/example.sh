#!/bin/sh
# The README's picture is what the README's commands draw, with the default detail. If the drawing
# has changed on purpose, look at the new picture, and save it as examples/shop.svg.
set -eu

examples=$(dirname "$0")/../examples
python3 "$examples/shop.py" > shop.csv
"$PROGRAM" shop.csv --goal confirmed --out shop.svg
cmp shop.svg "$examples/shop.svg"

# The README's tables are what its command prints. They end before the next paragraph.
sed -n '/^    \$ tmp\/main/,/^[^ ]/p' "$examples/../README.md" | sed '$d; s/^    //' > shown
{
  echo '$ tmp/main examples/small.csv --goal done --format text'
  "$PROGRAM" "$examples/small.csv" --goal done --format text
  echo
} | diff shown -
