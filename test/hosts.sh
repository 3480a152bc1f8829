#!/bin/sh
# Builds the library for C, and runs the C programs against it. It starts in the package's folder.
set -e

stet release --lib c rowdiff.stet -o dist/c
cc -O2 -c dist/c/rowdiff_rt.c -o dist/rowdiff_rt.o

compile() {
  source=$1
  shift
  cc -Wall -Wextra -Werror "$@" -iquote dist/c "$source" \
    dist/rowdiff_rt.o dist/c/librowdiff.a -pthread -o "dist/$(basename "$source" .c)"
}

compile_checked() {
  compile "$1" -O1 -g -fsanitize=address,undefined -fno-sanitize-recover=all
}

compile_checked hosts/c/tests.c
dist/tests

compile_checked hosts/c/inbox.c
dist/inbox > dist/inbox.txt
diff - dist/inbox.txt <<'END'
|   [ ] Lunch?
| > [ ] You have won
|   [ ] You have won again
|   [ ] Invoice
|   [x] Photos
    [x] Trip plans

remove 2 at 1
move 1 from 3 to 0
insert 2 at 1
refresh 1 at 0

|   [x] Trip plans (1 reply)
|   [ ] Build passed
|   [ ] Welcome, Ann
|   [ ] Lunch?
| > [ ] Invoice
    [x] Photos
END

# Callers copy README.md's examples, so those are run too. Later ones replace the first's `main`.
readme_example() {
  awk -v wanted="$1" '/^```/ { shown = /^```c$/ && ++seen == wanted; next } shown' README.md
}

# Builds and runs the example with this number, and compares what it prints with standard input.
check_example() {
  program=dist/readme_$1
  {
    if [ "$1" != 1 ]; then readme_example 1 | sed '/^int main/,$d'; fi
    readme_example "$1"
  } > "$program.c"
  compile_checked "$program.c"
  "$program" > "$program.txt"
  diff - "$program.txt"
}

check_example 1 <<'END'
4 steps, top row 3
END

check_example 2 <<'END'
top row 5, focus 7
END

check_example 3 <<'END'
4 steps, top row 3
4 steps, top row 3
4 steps, top row 3
END

compile hosts/c/bench.c -O2
dist/bench 1000000
dist/bench 2000 unhashed
