#!/bin/sh
# Times drawings against twins that need the same ink, and should cost about the same.
set -eu

# Takes a drawing's name, the most seconds that it may take, and the lifts that it has.
plot() {
  timeout "$2" "$PROGRAM" "$1.json" "$1" > report || { echo "$1 failed, or took over $2 s"; exit 1; }
  grep -q "^$3 pen lifts* in all" report || { echo "$1: expected $3 lifts: $(cat report)"; exit 1; }
}

# Takes the names of the quick twin and of the other one, and the lifts that each has. The extra
# seconds allow for the scripts that run beside this one.
expect_twins() {
  start=$(date +%s)
  plot "$1" 60 "$3"
  plot "$2" $((3 * ($(date +%s) - start) + 5)) "$3"
}

# Reads a shape from each line of its input.
drawing() {
  echo '{"pens": [{"name": "a"}], "shapes": ['
  paste -s -d , -
  echo ']}'
}

# Takes the cosine and sine of a turn, the direction, the spacing and the first stripe to fill.
stripes() {
  awk -v c="$1" -v s="$2" -v direction="$3" -v spacing="$4" -v first="$5" '
  function at(x, y) { return sprintf("[%.3f, %.3f]", c * x - s * y, s * x + c * y) }
  BEGIN {
    fill = sprintf("\"pen\": \"a\", \"spacing\": %s, \"direction\": [%s], ", spacing, direction)
    for (x = 0; x < 600; x++) {
      printf "{%s\"points\": ", x < first ? "" : fill
      printf "[%s, %s, %s, %s]}\n", at(x, 0), at(x + 0.5, 0), at(x + 0.5, 600), at(x, 600)
    }
  }' | drawing
}

stripes 1 0 1,0 0.2 0 > upright.json
stripes 0.6 0.8 3,4 0.2 0 > turned.json
expect_twins upright turned 600

stripes 1 0 1,0 0.01 599 > last-upright.json
stripes 0.6 0.8 3,4 0.01 599 > last-turned.json
expect_twins last-upright last-turned 1

# Takes how far the middle of each stripe is bent aside.
chevrons() {
  awk -v bend="$1" 'BEGIN {
    for (x = 0; x < 600; x++) {
      printf "{\"pen\": \"a\", \"spacing\": 0.5, \"direction\": [1, 0], \"points\": "
      printf "[[%d, 0], [%d, 300], [%d, 600], ", x, x + bend, x
      printf "[%d.5, 600], [%d.5, 300], [%d.5, 0]]}\n", x, x + bend, x
    }
  }' | drawing
}

chevrons 0 > straight.json
chevrons 300 > bent.json
expect_twins straight bent 600

# A cross-hatched sunburst, whose wedges all meet in the middle.
awk '
function rim(wedge, angle) {
  angle = wedge * atan2(0, -1) / 360
  return sprintf("[%.3f, %.3f]", 400 * cos(angle), 400 * sin(angle))
}
BEGIN {
  for (wedge = 0; wedge < 720; wedge++) {
    printf "{\"pen\": \"a\", \"spacing\": 0.3, \"direction\": [1, 1], \"cross\": [1, -1], "
    printf "\"points\": [[0, 0], %s, %s]}\n", rim(wedge), rim(wedge + 1)
  }
}' | drawing > sunburst.json
plot sunburst 12 1,440

# Takes where the mat is listed, and the radius of its window of 100,000 corners.
mat_and_dots() {
  awk -v place="$1" -v window="$2" '
  function ring(x, y, radius, count, corner, angle) {
    for (corner = 0; corner < count; corner++) {
      angle = 2 * corner * atan2(0, -1) / count
      printf "%s[%.3f, %.3f]", corner ? ", " : "", x + radius * cos(angle), y + radius * sin(angle)
    }
  }
  function mat() {
    printf "{\"points\": [[300, 0], [300, 300], [-300, 300], [-300, -300], [300, -300], [300, 0], "
    ring(0, 0, window, 100000)
    printf ", [%s, 0]]}\n", window
  }
  BEGIN {
    if (place == "first") mat()
    for (x = -200; x < 200; x += 2) for (y = -200; y < 200; y += 2) {
      printf "{\"pen\": \"a\", \"spacing\": 0.3, \"direction\": [1, 0], \"points\": ["
      ring(x, y, 0.8, 8)
      print "]}"
    }
    if (place == "last") mat()
  }' | drawing
}

mat_and_dots last 290 > mat-last.json
mat_and_dots first 290 > mat-first.json
expect_twins mat-last mat-first 40,000
diff -r mat-last mat-first

# The mat hides most of the dots, and cuts through those on the window's rim.
mat_and_dots first 150 > small-window.json
plot small-window 10 18,099

# A plate with 10,000 round holes. Takes where their bridges go: to the side, or to one corner.
plate() {
  awk -v home="$1" '
  BEGIN {
    printf "{\"outline\": \"a\", \"points\": [[0, 0], [300, 0], [300, 300], [0, 300], [0, 0]"
    for (y = 2; y < 300; y += 3) for (x = 2; x < 300; x += 3) {
      printf ", [0, %d]", home == "side" ? y : 0
      for (corner = 0; corner <= 16; corner++) {
        angle = corner % 16 * atan2(0, -1) / 8
        printf ", [%.3f, %.3f]", x - 0.5 + cos(angle), y - 0.5 + sin(angle)
      }
      printf ", [0, %d]", home == "side" ? y : 0
    }
    print "]}"
  }' | drawing
}

plate side > side.json
plate corner > corner.json
plot side 8 10,001
plot corner 8 10,001
diff -r side corner
