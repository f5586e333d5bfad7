# sitesearch

Searches a personal website's HTML, Markdown and text pages, with an index that's small enough to download. Build it with `stet build -o tmp/sitesearch`, and try it:

    mkdir -p tmp/site && cd tmp
    echo '<title>Tea</title><p>Green tea needs cooler water.' > site/tea.html
    echo 'Flour, water and salt.' > site/bread.md
    ./sitesearch index site -o site.idx --share 50
    ./sitesearch search site site.idx green water
    ./sitesearch inspect site.idx water green

The search prints each page that holds all the words, and then its counts on standard error:

    tea.html: Tea
      [Green] tea needs cooler [water].
    1 match; 1 candidate, 0 false

- `index SITE -o INDEX` builds the index. A word on more than `--share` percent of the pages (10 by default) gets an exact row of its own.
- `search SITE INDEX WORDS...` also reads any page that's new or changed since the build. Copying or downloading a site changes its files' times, so pass `--size-only` there, or every page is read.
- `inspect INDEX` lists the groups of pages, and `inspect INDEX WORDS...` says how each word is stored.

The exit code is 0 on success, 1 if a search finds nothing, and 2 for any error.

## How it works
Each page is a column of bits, stored a row at a time, so that one AND tests sixty-four pages. A common word has its own row. Any other word is hashed to some rows of the page's signature: eight if it's rare, and fewer as it gets commoner. Pages of similar length share a signature size, which leaves a signature about half full at most. A search combines its words' rows, and reads the pages that are left. Those that turn out to lack a word are the false candidates. The file's layout is at the top of src/index_file.stet.

On the made-up site in test/large.py, 5,000 pages and 35 MB give a 2.4 MB index in 0.3 s on four cores. A search takes about 25 ms, or 100 ms if every page matches.

## What's proved
- Given each page's words, a newly built index makes every page that has all the search words a candidate.
- Given how many pages each word is on, a word gets its own row exactly when that's more than the share, and no two words get the same one. Of the other words, a rarer one never gets fewer bits.
- Given where the search words appear in a page, the test for a match passes exactly when none of them is absent.
- Given which pages were confirmed, the matches are exactly those pages, and the count of false candidates is exactly the number of candidates that weren't.
- No file can crash the code that decodes an index.

## What's only tested
Getting the words out of a page, counting the pages that a word is on, noticing changed pages, saving the index and reading it back, and all that's printed. So are that own rows have no false candidates, that other words have few, that a damaged index is refused, and that a failed build leaves the old one. Whole searches are compared with a plain look at every page, on generated sites and on the large one.
