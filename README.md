# sitesearch

Searches a personal website's HTML, Markdown and text pages, with an index that's small enough to download. Build it with `stet build -o tmp/sitesearch`, and try it:

    mkdir -p tmp/site && cd tmp
    echo '<title>Tea</title><p>Green tea needs cooler water.' > site/tea.html
    echo 'Flour, water and salt.' > site/bread.md
    ./sitesearch index site -o site.idx --share 50
    ./sitesearch search site site.idx green water
    ./sitesearch inspect site.idx water green

The search prints each page that holds all the words, and then its counts on standard error:

    tea.html: Tea
      [Green] tea needs cooler [water].
    1 match; 1 candidate, 0 false

- `index SITE -o INDEX` builds the index. A word on more than `--share` percent of the pages (10 by default) gets an exact row of its own.
- `search SITE INDEX WORDS...` also reads any page that's new or changed since the build. Copying or downloading a site changes its files' times, so pass `--size-only` there, or every page is read.
- `inspect INDEX` lists the groups of pages, and `inspect INDEX WORDS...` says how each word is stored.

The exit code is 0 on success, 1 if a search finds nothing, and 2 for any error.

## How it works
Each page is a column of bits, stored a row at a time, so that one AND tests sixty-four pages. A common word has its own row. Any other word is hashed to some rows of the page's signature: eight if it's rare, and fewer as it gets commoner. Pages of similar length share a signature size, which leaves a signature about half full at most. A search combines its words' rows, and reads the pages that are left. Those that turn out to lack a word are the false candidates. The file's layout is at the top of src/index_file.stet.

Listing, reading and building use all cores. Vector code takes the text out of ordinary UTF-8 pages, a long one in pieces, and finds the search words in it. A page in another charset, or with unusual markup such as a `<template>` or MathML, is read whole by the library's tokenizer, which is slower. A search checks all of the index, but keeps only the rows that it needs.

`python3 bench/load.py FOLDER PROGRAM...` makes a site of 5,000 pages and 62 MB, and times builds of the program on it. On four cores its 4 MB index takes about 130 ms and 45 MB of memory. A search takes about 7 ms and 5 MB, or 36 ms and 8 MB if nearly every page matches.

## What's proved
- Given each page's words, the plain build in src/plain_build.stet makes every page that has all the search words a candidate, when the index is read whole. The program builds and skims the index in a faster way, which is only tested against that.
- Given how many pages each word is on, a word gets its own row exactly when that's more than the share, and no two words get the same one. Of the other words, a rarer one never gets fewer bits.
- Given where the search words appear in a piece of a page, exactly those that appear are added to the words seen. That a match needs all of them is only tested.
- Given which pages were confirmed, the matches are exactly those pages, and the count of false candidates is exactly the number of candidates that weren't.
- No file can crash the code that decodes a whole index, as `inspect` does. For the code that skims one for a search, that's only tested.

## What's only tested
Getting the words out of a page, counting the pages that a word is on, noticing changed pages, saving the index and reading it back, and all that's printed. So are that own rows have no false candidates, that other words have few, that a damaged index is refused, and that a failed build leaves the old one. Whole searches are compared with a plain look at every page, on generated sites and on the large one in test/large.py.

Each fast part is compared with a plain version, on generated inputs:

| Fast | Plain |
|-|-|
| `Scanner` and `Markup` | `Page.parse` |
| `words.each_word`, `Finder` and `Lexicon` | `words.plain_each_word` |
| `Tally` | `confirm`, in src/plain.tests |
| `corpus.build` | `plain_build.build` |
| `Signatures.add_words` | `Signatures.add_words_plainly` |
| `index_file.skim` | `index_file.decode` and `Triage.new` |
| `Walk` | `io.walk` |
