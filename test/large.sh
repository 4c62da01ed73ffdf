#!/bin/sh
# Runs large drawings through the built program, and checks the counts against the files.
set -eu

expect_equal() {
  [ "$2" = "$3" ] || { echo "$1: expected $3, but got $2"; exit 1; }
}

# The whole page, with the largest direction. Its pitch is 141,351 and its corners reach levels of
# 19,990,000,000 either way, so it has 2 * 141,421 + 1 lines, each with two ends.
cat > page.json <<'END'
{"pens": [{"name": "ink"}],
 "shapes": [{"pen": "ink", "spacing": 0.1, "direction": [1000, 999],
             "points": [[-10000, -10000], [10000, -10000], [10000, 10000], [-10000, 10000]]}]}
END
"$PROGRAM" page.json page > report
expect_equal "the page's lifts" "$(head -n 1 report)" "ink: 1 lift"
expect_equal "the page's points" "$(($(wc -w < page/pen-ink.txt)))" 565686

# Ten thousand tiles with gaps between them, in front of a background.
awk 'BEGIN {
  print "{\"pens\": [{\"name\": \"tile\"}, {\"name\": \"grout\"}], \"shapes\": ["
  for (x = 1; x < 500; x += 5) for (y = 1; y < 500; y += 5) {
    printf "{\"pen\": \"tile\", \"spacing\": 0.5, \"direction\": [%d, %d], ", x % 7 + 1, y % 9 - 4
    printf "\"points\": [[%d, %d], [%d, %d], [%d, %d], [%d, %d]]},\n", x, y, x + 3, y, x + 3, y + 3, x, y + 3
  }
  print "{\"pen\": \"grout\", \"spacing\": 0.5, \"direction\": [2, 1],"
  print "\"points\": [[0, 0], [500, 0], [500, 500], [0, 500]]}]}"
}' > tiles.json
"$PROGRAM" tiles.json tiles > report
expect_equal "the tiles' lifts" "$(head -n 1 report)" "tile: 10,000 lifts"

total=$(tail -n 1 report | tr -cd 0-9)
expect_equal "runs in the exact paths" "$(cat tiles/pen-*.txt | grep -c .)" "$total"
expect_equal "runs in the pens' SVGs" "$(cat tiles/pen-*.svg | grep -c '<polyline')" "$total"
expect_equal "runs in the preview" "$(grep -c '<polyline' tiles/preview.svg)" "$total"

# Takes the page's width and height, the least radius and its range, and a shape's other fields.
ten_thousand_circles() {
  awk -v width="$1" -v height="$2" -v least="$3" -v range="$4" -v fields="$5" '
  function below(limit) { seed = seed * 16807 % 2147483647; return seed % limit }
  BEGIN {
    seed = 1
    print "{\"pens\": [{\"name\": \"ink\"}], \"shapes\": ["
    for (shape = 0; shape < 10000; shape++) {
      x = below(width); y = below(height); radius = least + below(range)
      printf "%s{\"pen\": \"ink\", \"spacing\": 0.8, \"direction\": [2, 1], ", shape ? "," : ""
      printf "%s\"points\": [", fields
      for (corner = 0; corner < 32; corner++) {
        angle = corner * atan2(0, -1) / 16
        printf "%s[%.2f, %.2f]", corner ? ", " : "", x + radius * cos(angle), y + radius * sin(angle)
      }
      print "]}"
    }
    print "]}"
  }'
}

# Takes a drawing's name and a number of seconds.
expect_quick() {
  timeout "$2" "$PROGRAM" "$1.json" "$1" > report || { echo "$1 failed, or took over $2 s"; exit 1; }
}

# Large circles on an A4 sheet, of which only a few hundred show.
ten_thousand_circles 297 210 20 40 '' > pile.json
expect_quick pile 45

# The same with outlines, and then smaller ones that are spread over a square meter.
ten_thousand_circles 297 210 20 40 '"outline": "ink", ' > outlined-pile.json
expect_quick outlined-pile 60
ten_thousand_circles 1000 1000 5 20 '"outline": "ink", ' > outlined-spread.json
expect_quick outlined-spread 60

# A ragged coast of 300,000 corners, whose edges can't each be compared with all the others.
awk 'BEGIN {
  printf "{\"pens\": [{\"name\": \"ink\"}], \"shapes\": [{\"outline\": \"ink\", \"points\": [[0, -1]"
  for (x = 1; x < 299999; x++) printf ", [%.2f, %d]", x / 100, x % 7
  print ", [3000, -1]]}]}"
}' > coast.json
expect_quick coast 30
expect_equal "the coast's points" "$(($(wc -w < coast/pen-ink.txt)))" 300001
