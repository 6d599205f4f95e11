#!/bin/bash
# However the description reaches $PROGRAM, and whatever --out calls its file, that file is kept.
# Any other file is replaced. This runs in an empty folder.
set -u

by_name() { "$PROGRAM" in "$@"; }
by_link() { "$PROGRAM" soft "$@"; }
by_device() { "$PROGRAM" /dev/stdin "$@" < in; }
by_redirect() { "$PROGRAM" - "$@" < in; }
by_two_way_redirect() { "$PROGRAM" - "$@" <> in; }
by_pipe() { cat in | "$PROGRAM" - "$@"; }
by_substitution() { "$PROGRAM" <(cat in) "$@"; }

printf 'rack A: a\nrack B: b\ngroup g: a b\nfailed: A\n' > original
"$PROGRAM" original > picture || exit 1

status=0
complain() { echo "$1"; status=1; }

for route in by_{name,link,device,redirect,two_way_redirect,pipe,substitution}; do
  for out in in ./in soft hard; do
    rm -f in soft hard
    cp original in && ln -s in soft && ln in hard
    $route -o "$out" 2> err
    [ $? = 2 ] && grep -q 'would overwrite the input' err && cmp -s "$out" original ||
      complain "$route -o $out: the description wasn't kept"
  done

  # This file has the size of the description, and differs in one letter.
  rm in && cp original in && sed 's/failed: A/failed: B/' original > other
  $route -o other && cmp -s other picture || complain "$route: another file wasn't replaced"
  $route -o /dev/stdout | cmp -s - picture || complain "$route: a pipe wasn't written"
done

# These read some bytes of standard input first. What is left may be a description, a mistake or
# nothing at all.
run_after() { dd bs=1 count="$1" of=/dev/null 2> /dev/null; "$PROGRAM" - "${@:2}"; }
after_redirect() { run_after "$@" < in; }
after_two_way_redirect() { run_after "$@" <> in; }
after_link() { run_after "$@" < soft; }
after_removal() { { rm gone; run_after "$@"; } < gone; }

header='# hall 2'
{ echo "$header"; cat original; } > headed
for route in after_{redirect,two_way_redirect,link,removal}; do
  for out in in ./in soft hard /dev/stdin; do
    for count in $(seq 0 "$(wc -c < headed)"); do
      rm -f in soft hard gone
      cp headed in && ln -s in soft && ln in hard && ln in gone
      $route "$count" -o "$out" > printed 2> err
      [ $? = 2 ] && grep -q -- '--out would overwrite the input' err && [ ! -s printed ] &&
        cmp -s in headed && cmp -s hard headed ||
        { complain "$route $count -o $out: the description wasn't kept"; break; }
    done
  done

  # A copy of the whole file is neither the file that was read, nor the same bytes as the input.
  rm -f in gone && cp headed in && ln in gone && cp headed other
  $route $((${#header} + 1)) -o other && cmp -s other picture && cmp -s in headed ||
    complain "$route: another file wasn't replaced"
done

# A terminal is both standard input and the output, but it has nothing to overwrite.
python3 - << 'END' || complain "a terminal wasn't written"
import os, pty, subprocess
keyboard, terminal = pty.openpty()
os.write(keyboard, b"rack A:\n\x04")
command = [os.environ["PROGRAM"], "-", "--text", "-o", os.ttyname(terminal)]
subprocess.run(command, stdin=terminal, check=True, timeout=60)
END

# A link to itself can't be looked at. That is a failure to write, so a mistake comes first.
ln -s loop loop && echo nonsense > mistaken
for route in by_{name,redirect,pipe}; do
  rm in && cp mistaken in && $route -o loop 2> err
  [ $? = 1 ] || complain "$route -o loop: the mistake wasn't reported"
  cp original in && $route -o loop 2> err
  [ $? = 3 ] && [ -L loop ] || complain "$route -o loop: the link wasn't reported"
done

# An empty file, as from mktemp, is replaced like any other.
: > empty
by_pipe -o empty && cmp -s empty picture || complain "an empty file wasn't replaced"

cp picture last
false | "$PROGRAM" - -o last 2> err
[ $? = 1 ] && grep -q 'the input has no racks' err && cmp -s last picture ||
  complain "a pipe that died replaced the last plan"

exit $status
