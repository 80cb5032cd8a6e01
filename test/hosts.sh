#!/bin/sh
# Builds the library for C, and runs the C programs against it.
set -eu

stet build --lib c sloop.stet -o dist/c

compile() {
  cc -O2 -Wall -Wextra -Werror -iquote dist/c "hosts/c/$1.c" dist/c/libsloop.a -pthread -lm -o "dist/$1"
}

compile tests
dist/tests

# Runs the lesson with some room to shoot in, and checks its exit code and a line of its output.
lesson() {
  status=0
  dist/lesson "$1" > dist/lesson.txt || status=$?
  [ "$status" = "$2" ] && grep -q "$3" dist/lesson.txt && [ "$(grep -c 'came about' dist/lesson.txt)" = 1 ] || {
    cat dist/lesson.txt
    exit 1
  }
}

compile lesson
lesson 20 0 'caught the mooring'
lesson 10 1 'missed the mooring, too fast'
lesson 30 1 'Not moored, and 10 m'
lesson 30 1 'nearest 135 s  0.1 kn  buoy  9.1 m, bearing 356'

for line in Forecast Debrief; do
  lesson 20 0 "$line: caught at 127 s"
  lesson 10 1 "$line: too fast at 126 s"
  lesson 30 1 "$line: short at 145 s"
done

# With no argument, the room is 20 m.
dist/lesson 20 > dist/lesson.txt
dist/lesson > dist/default.txt
diff dist/lesson.txt dist/default.txt

# Checks that the lesson refuses some arguments, and prints nothing but its usage.
refuses() {
  status=0
  dist/lesson "$@" > dist/lesson.txt 2> dist/usage.txt || status=$?
  [ "$status" = 2 ]
  diff /dev/null dist/lesson.txt
  echo 'usage: lesson [METERS, up to 100]' | diff - dist/usage.txt
}

refuses 0
refuses 101
refuses 20m
refuses 20 20

# Prints what README.md has in its blocks of one kind.
shown() {
  awk -v opening="\`\`\`$1" '/^```/ { is_inside = ($0 == opening); next } is_inside' README.md
}

compile example
shown c | diff - hosts/c/example.c
dist/lesson 20 > dist/printed.txt
dist/example >> dist/printed.txt
shown text | diff - dist/printed.txt
