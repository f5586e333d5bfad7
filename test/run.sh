#!/bin/sh
# Tries the built program, $PROGRAM, on a real disk. It runs in an empty folder.
set -eu

mkdir site
echo 'Green tea' > site/tea.txt
echo 'secret tea' > outside.txt
ln -s ../outside.txt site/link.txt
mkfifo site/pipe.txt

"$PROGRAM" index site -o site/search.idx > out 2> err
grep -q '^indexed 1 page in' out
grep -qx 'sitesearch: skipped the link link.txt' err
