# sitesearch

Searches a personal website's HTML, Markdown and text pages, with an index that's small enough to download. Build it with `stet build -o tmp/sitesearch`, and try it:

    mkdir -p tmp/site && cd tmp
    echo '<title>Tea</title><p>Green tea needs cooler water.' > site/tea.html
    echo 'Flour, water and salt.' > site/bread.md
    ./sitesearch index site -o site.idx --share 50
    ./sitesearch search site site.idx green water
    ./sitesearch inspect site.idx water green

The search prints each page that holds all the words, and then its counts on standard error:

    tea.html: Tea
      [Green] tea needs cooler [water].
    1 match; 1 candidate, 0 false

- `index SITE -o INDEX` builds the index. A word on more than `--share` percent of the pages (10 by default) gets an exact row of its own.
- `search SITE INDEX WORDS...` also reads any page that's new or changed since the build. Copying or downloading a site changes its files' times, so pass `--size-only` there, or every page is read.
- `search --without WORDS` leaves out each page that has all of those words, in its title or text. Its one value is split as a search is, so `--without e-mail` leaves out the pages with both "e" and "mail". It may be given several times, and any one is enough. The pages that remain are printed as they would be without it, and only they count as matches.
- `search --skip N --limit N` leaves out the first `--skip` matches, and prints at most `--limit` of the rest. The counts and the exit code are still the whole search's.
- `search --json` prints one line for a script. See below.
- `inspect INDEX` lists the groups of pages, and `inspect INDEX WORDS...` says how each word is stored.

The exit code is 0 on success, 1 if a search finds nothing, and 2 for any error. As with other commands, a pipe that's closed early may end it with 141.

## The order
1. `title`: pages whose title holds every search word, with shorter titles first.
2. `heading`: pages where one single heading holds every search word.
3. `text`: the rest.

Within a class, and between titles of one length, the higher score comes first, and ties go by name. A page's score is the hits of the search word that it has least often, divided by its file's size in bytes plus 5,000.

HTML's headings are `<h1>` to `<h6>`. Markdown's are lines that begin with one to six `#` and a space, outside front matter and fenced code. Text files have none. A Markdown page's title is on a first line that begins with `# `, or on the first `title:` line of front matter between two lines of `---`, less one pair of quotes. No more of YAML or Markdown is understood: there are no escapes, comments or values of several lines, and no underlined headings or indented fences. NOTES.md has the exact rules.

## For scripts
With `--json`, the search above prints:

    {"matches":1,"results":[{"page":"tea.html","title":"Tea","in":"text","snippet":["","Green"," tea needs cooler ","water","."]}]}

`matches` counts them all, and `results` has the screenful. `in` is the class, and a missing title is `""`. `snippet` alternates plain text and hits, and begins and ends with plain text, which may be empty. The strings aren't escaped for HTML. With no match the list is empty, and after an error nothing is printed on standard output.

## How it works
Each page is a column of bits, stored a row at a time, so that one AND tests sixty-four pages. A common word has its own row. Any other word is hashed to some rows of the page's signature: eight if it's rare, and fewer as it gets commoner. Pages of similar length share a signature size, which leaves a signature about half full at most. A search combines its words' rows, and reads the pages that are left. Those that turn out to lack a word are the false candidates. The file's layout is at the top of src/index_file.stet, and src/layout.stet spells it out for the proofs.

The index also leaves out a page, unread and not as a candidate, if it shows that the page has a `--without`'s words. It only shows that when each word has its own row, and none is three or more letters of a script without spaces, since a page can have another word's bits by chance. For other words, the candidates are read, and those that are then left out count as false. So `--without` makes a search quicker when its words are common ones.

Listing, reading and building use all cores. Vector code takes the text out of ordinary UTF-8 pages, a long one in pieces, and finds the search words in it. A page in another charset, or with unusual markup such as a `<template>`, ruby or MathML, is read whole by the library's tokenizer, which is slower. A Markdown page that begins with `---` is held in memory as far as the next such line. A search checks all of the index, but keeps only the rows that it needs.

`python3 bench/load.py FOLDER PROGRAM...` makes a site of 5,000 pages and 62 MB, and times builds of the program on it. On four cores its 4 MB index takes about 130 ms and 45 MB of memory. A search takes about 7 ms and 5 MB, or 40 ms and 11 MB if nearly every page matches.

## What's proved
These are about the code that the commands run. They start from the pages that were listed and the words that were found in each, since listing and finding words are only tested. In a script without spaces, the index's words are letters and pairs of letters. src/model.stet says what a site's index has to be, and src/rules.stet derives the spec's rules from that.

**Building**
- `index` saves the model's index of the listed pages, in one call of `io.save`, and only after checking what that would replace. Nothing else in the program changes a file. The check itself is only tested.
- The words that a build keeps for a page come from reading that page, and include its title's.
- A word gets its own row exactly when it's on more than the share of pages. That row has just the pages that hold the word. Of the other words, a rarer one never gets fewer bits.
- The index has the same words, groups and bits however the pages were dealt among the cores.

**The file**
- A saved index reads back as it was, given that the disk's sizes and times are valid ones.
- If a search accepts a saved index, it learns each page's size and time, and exactly which pages are candidates: those that have all of the words' bits, and aren't in the own rows of all of a `--without`'s words. That holds whether the file is skimmed or read whole, as long as nothing rewrites it meanwhile. That skimming accepts a good index is only tested, and if it didn't, the file would be read whole.
- An index is only accepted with the right checksum, so one in which a single byte has changed is refused. Other damage is only tested.
- No file can crash the code that skims or decodes an index, or that picks a search's candidates from it. What `inspect` then does with a forged one is only tested.

**Searching**
- A listed page is only left unread if the build saw a page of that name, size and time, which lacked one of the words, or had all of a `--without`'s. With `--size-only`, the time doesn't count.
- A page that the build saw with all of a `--without`'s words is no candidate, if the index is asked about those and each has its own row. Splitting the values into words, and not asking about a long word in a script without spaces, are only tested.
- A page that's read is a match exactly when every search word was found in its title or its text, and no `--without` had all of its words found there. Nothing that was found in one page counts for the next.
- The matches are exactly the pages that were confirmed, and the count of false candidates is exactly the number of candidates that weren't.
- A search that doesn't fail has confirmed those pages, and returns 1 just if none matched.

**The order and screenfuls**
- A match is in the `title` class exactly when every search word was found in its title. Its score is from its listed size, and from the word with the fewest hits once the title's are added to the body's. Counting the body's hits and finding a heading that holds the words are only tested.
- Given their classes, titles and hits, the matches are sorted as "The order" says, with exact scores. Matches with different names have only one such order, whatever order they were found in.
- A page that's read and not left out keeps the class, score and snippet that were worked out from the search words alone, and leaving matches out can't reorder the rest, given different names. That the whole output is the same as without the option, less those pages, is only tested.
- A screenful is the matches after `--skip`, up to `--limit` of them, and successive screenfuls of a list make up exactly that list.
- Either form of output is given that screenful, and JSON is given the whole count. What they then print is only tested.

The proofs take the libraries' own claims as given, and most say nothing of a call that panics.

## What's checked at run time
A build and a search each check that every page was read by exactly one core, and panic if it wasn't. The proofs above rely on that check.

## What's only tested
- Listing a site, getting the text out of a page, and finding its words, both in a build and in a search. So it's only tested that the two find the same words, and that a page with a word in a script without spaces has all of its letters and pairs.
- That the cores hand back what they worked out, in `Site.share_out` and `Walk.list_beside`.
- Front matter, headings, and counting the hits in a page's body. So it's only tested that the share, the index's age, and the words' order or repetition don't change the order.
- The snippets, and all that's printed, which includes that `--json` is valid and agrees with the usual output.
- That hashed words have few false candidates.
- That a build which is killed, or whose disk fails, leaves the old index, that a search can overlap a build, and that an unreadable page or folder fails the command.

Whole searches are compared with a plain look at every page, on generated sites and on the large one in test/large.py. test/order.py compares their order, screenfuls, JSON and `--without` with a model in Python.

Each fast part is also compared with a plain version, on generated inputs:

| Fast | Plain |
|-|-|
| `Scanner`, `Markup` and src/markdown.stet | `Page.parse` |
| `words.each_word` and `Lexicon` | `words.plain_each_word` |
| `Finder` | `hits_in`, in src/plain.tests |
| `Tally` | `confirm`, in src/plain.tests |
| `Sieve` | `is_left_out`, in src/plain.tests |
| `corpus.build` | `plain_build.build` |
| `Signatures.add_words` | `Signatures.add_words_plainly` |
| `index_file.skim` | `index_file.decode` and `Triage.new` |
| `Walk` | `io.walk` |
