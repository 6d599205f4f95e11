#!/bin/bash
# However the description reaches $PROGRAM, and whatever --out calls its file, that file is kept.
# Any other file is replaced. This runs in an empty folder.
set -u

by_name() { "$PROGRAM" in "$@"; }
by_link() { "$PROGRAM" soft "$@"; }
by_device() { "$PROGRAM" /dev/stdin "$@" < in; }
by_redirect() { "$PROGRAM" - "$@" < in; }
by_two_way_redirect() { "$PROGRAM" - "$@" <> in; }
by_pipe() { cat in | "$PROGRAM" - "$@"; }
by_substitution() { "$PROGRAM" <(cat in) "$@"; }

printf 'rack A: a\nrack B: b\ngroup g: a b\nfailed: A\n' > original
"$PROGRAM" original > picture || exit 1

status=0
complain() { echo "$1"; status=1; }

for route in by_{name,link,device,redirect,two_way_redirect,pipe,substitution}; do
  for out in in ./in soft hard; do
    rm -f in soft hard
    cp original in && ln -s in soft && ln in hard
    $route -o "$out" 2> err
    [ $? = 2 ] && grep -q 'would overwrite the input' err && cmp -s "$out" original ||
      complain "$route -o $out: the description wasn't kept"
  done

  # This file has the size of the description, and differs in one letter.
  rm in && cp original in && sed 's/failed: A/failed: B/' original > other
  $route -o other && cmp -s other picture || complain "$route: another file wasn't replaced"
  $route -o /dev/stdout | cmp -s - picture || complain "$route: a pipe wasn't written"
done

# What is left of standard input is then only a part of its file.
{ echo '# hall 2'; cat original; } > headed
cp headed in
{ read -r _; "$PROGRAM" - -o in 2> err; } < in
[ $? = 2 ] && grep -q -- '--out would overwrite the input' err && cmp -s in headed ||
  complain "a description wasn't kept after its header was read"

# An empty file, as from mktemp, is replaced like any other.
: > empty
by_pipe -o empty && cmp -s empty picture || complain "an empty file wasn't replaced"

cp picture last
false | "$PROGRAM" - -o last 2> err
[ $? = 1 ] && grep -q 'the input has no racks' err && cmp -s last picture ||
  complain "a pipe that died replaced the last plan"

exit $status
