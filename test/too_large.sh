#!/bin/sh
# A drawing with a mistyped spacing has to be refused within half a minute.
set -eu

# Takes a pen, a spacing, a direction, and the left, bottom, right and top.
rectangle() {
  printf '{"pen": "%s", "spacing": %s, "direction": [%s], ' "$1" "$2" "$3"
  echo "\"points\": [[$4, $5], [$6, $5], [$6, $7], [$4, $7]]}"
}

# Reads a shape from each line of its input.
write_drawing() {
  echo "{\"pens\": [{\"name\": \"a\"}, {\"name\": \"b\"}], \"shapes\": [$(paste -s -d , -)]}" > in.json
}

# Reads shapes in the same way, and takes a pattern for the message, up to its end.
expect_refused() {
  write_drawing
  code=0
  timeout 30 "$PROGRAM" in.json plot > out 2> err || code=$?
  if [ "$code" != 1 ] || [ -s out ] || [ -e plot ] || ! grep -q "$1$" err; then
    echo "expected a refusal with '$1', but got exit code $code: $(cat out err)"
    exit 1
  fi
}

# A sheet behind a hundred bars.
{
  for left in $(seq 1 2 199); do rectangle a 1 1,0 "$left" 0 $((left + 1)) 297; done
  rectangle b 0.001 1,0 0 0 210 297
} | expect_refused 'shapes\[100\].*strokes, so try a wider spacing'

# The whole page.
rectangle a 0.001 1000,999 -10000 -10000 10000 10000 | expect_refused 'shapes\[0\].*lines, so try a wider spacing'

# Bars of 900,000 strokes each, which pass the limit over two pens.
for left in 0 4 8 12; do
  rectangle a 0.001 1,0 "$left" 0 $((left + 1)) 900
  rectangle b 0.001 1,0 $((left + 2)) 0 $((left + 3)) 900
done | expect_refused 'shapes\[5\].*strokes, so try a wider spacing'

# The first five bars have exactly as many strokes as are allowed, and the last has one.
{
  for left in 0 2 4 6 8; do rectangle a 0.001 1,0 "$left" 0 $((left + 1)) 1000; done
  rectangle b 1 1,0 10 0 11 1
} | expect_refused 'shapes\[5\].*strokes, so try a wider spacing'

# The same five, and then an unfilled shape, which has no spacing to widen.
{
  for left in 0 2 4 6 8; do rectangle a 0.001 1,0 "$left" 0 $((left + 1)) 1000; done
  echo '{"outline": "a", "points": [[20, 0], [21, 0], [21, 1]]}'
} | expect_refused 'shapes\[5\]": takes the plot past 5,000,000 strokes with its outline'

# An outline whose 3,000 edges would each be cut into 3,000 pieces by unfilled bars.
awk 'BEGIN {
  for (x = 1; x < 5999; x += 2)
    printf "{\"points\": [[%d, -1], [%d, -1], [%d, 3001], [%d, 3001]]}\n", x, x + 1, x + 1, x
  printf "{\"outline\": \"a\", \"points\": [[-1, 0]"
  for (y = 0; y <= 3000; y++) printf ", [%d, %d]", y % 2 * 6000, y
  print "]}"
}' | expect_refused 'shapes\[2999\]": takes the plot past 5,000,000 strokes with its outline'

# A hidden shape with exactly as many lines as are allowed.
{
  rectangle a 100 1,0 0 0 1 1001
  rectangle a 0.001 1,0 0 0 1 1000
} | write_drawing
"$PROGRAM" in.json plot > out
printf 'a: 1 lift\nb: 0 lifts\n1 pen lift in all\n' | diff - out

# Adds a cross to each shape of its input.
crossed() {
  sed 's/"points"/"cross": [0, 1], "points"/'
}

# A hidden shape whose two layers have exactly as many lines as are allowed, and then one more.
{
  rectangle a 100 1,0 0 0 501 501
  rectangle a 0.001 1,0 0 0 500 500 | crossed
} | write_drawing
"$PROGRAM" in.json plot > out
printf 'a: 1 lift\nb: 0 lifts\n1 pen lift in all\n' | diff - out
rm -r plot
{
  rectangle a 100 1,0 0 0 501 501
  rectangle a 0.001 1,0 0 0 500.001 500 | crossed
} | expect_refused 'shapes\[1\].*lines over its two layers, so try a wider spacing'

# A sheet behind a hundred bars again, which only cut up its second layer.
{
  for bottom in $(seq 1 2 199); do rectangle a 1 1,0 0 "$bottom" 297 $((bottom + 1)); done
  rectangle b 0.001 1,0 0 0 297 210 | crossed
} | expect_refused 'shapes\[100\].*strokes, so try a wider spacing'
