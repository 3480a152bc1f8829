#!/bin/sh
# Builds the library for C, and runs the C programs against it. It starts in the package's folder.
set -e

stet release --lib c rowdiff.stet -o dist/c
cc -O2 -c dist/c/rowdiff_rt.c -o dist/rowdiff_rt.o

compile() {
  name=$1
  shift
  cc -Wall -Wextra -Werror "$@" -iquote dist/c "hosts/c/$name.c" \
    dist/rowdiff_rt.o dist/c/librowdiff.a -pthread -o "dist/$name"
}

compile tests -O1 -g -fsanitize=address,undefined -fno-sanitize-recover=all
dist/tests

compile inbox -O1 -g -fsanitize=address,undefined -fno-sanitize-recover=all
dist/inbox > dist/inbox.txt
diff - dist/inbox.txt <<'END'
    [ ] Lunch?
    [ ] You have won
    [ ] You have won again
top [ ] Invoice
    [x] Photos
    [x] Trip plans

remove 2 at 1
move 1 from 3 to 0
insert 2 at 1
refresh 1 at 0

    [x] Trip plans (1 reply)
    [ ] Build passed
    [ ] Welcome, Ann
    [ ] Lunch?
top [ ] Invoice
    [x] Photos
END

compile bench -O2
dist/bench 1000000
dist/bench 2000 unhashed
