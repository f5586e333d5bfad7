#!/bin/sh
# Tries the built program, $PROGRAM, on a real disk. It runs in an empty folder.
set -eu

mkdir site
echo 'Green tea' > site/tea.txt
echo 'secret tea' > outside.txt
ln -s ../outside.txt site/link.txt
mkfifo site/pipe.txt

"$PROGRAM" index site -o site/search.idx > out 2> err
grep -q '^indexed 1 page in' out
grep -qx 'sitesearch: skipped the link link.txt' err

# An index that's kept inside the site isn't taken for a page, and a link isn't searched.
"$PROGRAM" search site site/search.idx tea > out 2> err
printf 'tea.txt\n  Green [tea]\n' | diff - out
grep -qx '1 match; 1 candidate, 0 false' err

# A page can't be overwritten through a link.
ln -s site/tea.txt linked.idx
code=0
"$PROGRAM" index site -o linked.idx 2> err || code=$?
test "$code" = 2
grep -qx 'Green tea' site/tea.txt
