#!/bin/sh
# Tries the built program, $PROGRAM, on a real disk. It runs in an empty folder.
set -eu

mkdir site
echo 'Green tea' > site/tea.txt
echo 'secret tea' > outside.txt
ln -s ../outside.txt site/link.txt
mkfifo site/pipe.txt

"$PROGRAM" index site -o site/search.idx > out 2> err
grep -q '^indexed 1 page in' out
grep -qx 'sitesearch: skipped the link link.txt' err

# An index that's kept inside the site isn't taken for a page, and a link isn't searched.
"$PROGRAM" search site site/search.idx tea > out 2> err
printf 'tea.txt\n  Green [tea]\n' | diff - out
grep -qx '1 match; 1 candidate, 0 false' err

fails_with_2() {
  code=0
  "$PROGRAM" "$@" 2> err || code=$?
  test "$code" = 2
}

# A page can't be overwritten or made through a link.
: > site/empty.txt
for page in tea.txt empty.txt new.txt; do
  ln -sf "site/$page" linked.idx
  fails_with_2 index site -o linked.idx
done
grep -qx 'Green tea' site/tea.txt
test ! -s site/empty.txt
test ! -e site/new.txt

# On standard output, the summary would follow the index and damage it.
fails_with_2 index site -o /dev/stdout > out
test ! -s out

# Output that's lost is an error like any other.
if test -w /dev/full; then
  fails_with_2 index site -o site/search.idx > /dev/full
  fails_with_2 search site site/search.idx tea > /dev/full
  fails_with_2 search site site/search.idx coffee --json > /dev/full
  fails_with_2 inspect site/search.idx > /dev/full
fi
