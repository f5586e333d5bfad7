# sitesearch

Searches a personal website's HTML, Markdown and text pages, with an index that's small enough to download. Build it with `stet build -o tmp/sitesearch`, and try it:

    mkdir -p tmp/site && cd tmp
    echo '<title>Tea</title><p>Green tea needs cooler water.' > site/tea.html
    echo 'Flour, water and salt.' > site/bread.md
    ./sitesearch index site -o site.idx --share 50
    ./sitesearch search site site.idx green water
    ./sitesearch inspect site.idx water green

The search prints each page that holds all the words, and then its counts on standard error:

    tea.html: Tea
      [Green] tea needs cooler [water].
    1 match; 1 candidate, 0 false

- `index SITE -o INDEX` builds the index. A word on more than `--share` percent of the pages (10 by default) gets an exact row of its own.
- `search SITE INDEX WORDS...` also reads any page that's new or changed since the build. Copying or downloading a site changes its files' times, so pass `--size-only` there, or every page is read.
- `search --without WORDS` leaves out each page that has all of those words, in its title or text. Its one value is split as a search is, so `--without e-mail` leaves out the pages with both "e" and "mail". It may be given several times, and any one is enough. The pages that remain are printed as they would be without it, and only they count as matches.
- `search --skip N --limit N` leaves out the first `--skip` matches, and prints at most `--limit` of the rest. The counts and the exit code are still the whole search's.
- `search --json` prints one line for a script. See below.
- `inspect INDEX` lists the groups of pages, and `inspect INDEX WORDS...` says how each word is stored.

The exit code is 0 on success, 1 if a search finds nothing, and 2 for any error. As with other commands, a pipe that's closed early may end it with 141.

## The order
1. `title`: pages whose title holds every search word, with shorter titles first.
2. `heading`: pages where one single heading holds every search word.
3. `text`: the rest.

Within a class, and between titles of one length, the higher score comes first, and ties go by name. A page's score is the hits of the search word that it has least often, divided by its file's size in bytes plus 5,000.

HTML's headings are `<h1>` to `<h6>`. Markdown's are lines that begin with one to six `#` and a space, outside front matter and fenced code. Text files have none. A Markdown page's title is on a first line that begins with `# `, or on the first `title:` line of front matter between two lines of `---`, less one pair of quotes. No more of YAML or Markdown is understood: there are no escapes, comments or values of several lines, and no underlined headings or indented fences. NOTES.md has the exact rules.

## Drawings, formulas and broken markup
In a formula, `<math>` and every MathML tag end a word. In a drawing, so do `<text>`, `<textPath>`, `<foreignObject>`, and the start of a `<tspan>` that has an `x`, `y` or `dy` attribute. **These rules sometimes split what a reader takes for one word,** and it's then only found by its parts. `<mi>a</mi><mi>b</mi>` is "a" and "b", and a label that places each letter with a `<tspan x=…>` of its own is a word for each letter.

Whatever is left open in a `<noscript>` ends at the first `</noscript>`. A drawing or a formula that's left open ends with the element that it's in, and so does what's left open in it. But a comment, a quote or a script there isn't left open if something later in the page closes it, so it hides the text up to that, as it does in a browser.

A `<meta>` charset counts anywhere before `<body>`, and after it within the page's first 1,024 bytes.

## For scripts
With `--json`, the search above prints:

    {"matches":1,"results":[{"page":"tea.html","title":"Tea","in":"text","snippet":["","Green"," tea needs cooler ","water","."]}]}

`matches` counts them all, and `results` has the screenful. `in` is the class, and a missing title is `""`. `snippet` alternates plain text and hits, and begins and ends with plain text, which may be empty. The strings aren't escaped for HTML. With no match the list is empty, and after an error nothing is printed on standard output.

## How it works
Each page is a column of bits, stored a row at a time, so that one AND tests sixty-four pages. A common word has its own row. Any other word is hashed to some rows of the page's signature: eight if it's rare, and fewer as it gets commoner. Pages of similar length share a signature size, which leaves a signature about half full at most. A search combines its words' rows, and reads the pages that are left. Those that turn out to lack a word are the false candidates. The file's layout is at the top of src/index_file.stet, and src/layout.stet spells it out for the proofs.

The index also leaves out a page, unread and not as a candidate, if it shows that the page has a `--without`'s words. It only shows that when each word has its own row, and none is three or more letters of a script without spaces, since a page can have another word's bits by chance. For other words, the candidates are read, and those that are then left out count as false. So `--without` makes a search quicker when its words are common ones.

Listing, reading and building use all cores. Vector code takes the text out of ordinary UTF-8 pages, a long one in pieces, and finds the search words in it. A page in another charset, or with unusual markup such as a `<template>`, ruby or MathML, is read whole by src/tokens.stet, which is slower. So is one where it takes more than a glance to tell what's left open, as with an unclosed frame in a `<noscript>`. An ordinary icon isn't such a case, even without its `</svg>`. A Markdown page that begins with `---` is held in memory as far as the next such line. A search checks all of the index, but keeps only the rows that it needs.

`python3 bench/load.py FOLDER PROGRAM...` makes a site of 5,000 pages and 62 MB, and times builds of the program on it. On four cores its 4 MB index takes about 130 ms and 45 MB of memory. A search takes about 7 ms and 5 MB, or 40 ms and 11 MB if nearly every page matches.

## What's proved
The rules below are proved of the code that the commands run. They all rely on four jobs that are only tested:
- Reading the command line, and splitting a search and each `--without` into words.
- Listing the site's pages.
- Finding each page's own words, with none missed, and none added or left over from the page before.
- Printing the answer.

So "a page has a word" below means that the program found it there. In a script without spaces, the index only knows letters and pairs of letters, so it's only tested that it never rules out a page wrongly for a longer word. src/model.stet says what a site's index has to be, and src/rules.stet derives the spec's rules from that.

**Building**
- `index` saves the whole index of the listed pages in one step, and the program changes no other file. It first checks what it would replace, though that check's answer is only tested.
- A word gets its own row exactly when it's on more than the share of pages. That row has just the pages that have the word. Of the other words, a rarer one never gets fewer bits.
- The index has the same words, groups and bits whichever core read each page.

**The file**
- A saved index reads back as it was, if the disk gave valid sizes and times.
- A search keeps only the rows that it needs, but gets the same candidates, sizes and times as from the whole index, as long as nothing rewrites the file meanwhile.
- An index is only accepted with the right checksum, so one in which a single byte has changed is refused. Other damage is only tested.
- No file can crash the code that reads an index, or that picks a search's candidates from it. What `inspect` then does with a forged one is only tested.

**Searching**
- A page is only left unread if it looks unchanged and, at the build, it lacked a search word or had all of a `--without`'s words. It looks unchanged if it has the same name, size and time, or with `--size-only` the same name and size.
- When the index is asked about a `--without` whose words all have their own rows, a page that had them all at the build isn't a candidate. Choosing which ones to ask about is only tested.
- A page that's read is a match exactly when its title and text together have every search word, and don't have all the words of any `--without`.
- No match is dropped or added afterward, and the count of false candidates is exactly the number of candidates that didn't match.
- Unless there's an error, a search reads every page that the index doesn't rule out, and exits with 1 exactly when none matched.

**The order and screenfuls**
- A match is in the `title` class exactly when its title has every search word. Whether one of its headings has them all is only tested.
- A match's score is from its file's size and the search word that it has least often, in title and text together. Counting the hits in the text is only tested.
- Given their classes, titles and hits, the matches are sorted as "The order" says, with exact scores. The order in which the pages were read makes no difference.
- A page's class, score and snippet are worked out from the search words alone, and leaving pages out can't reorder the rest. That `--without` changes nothing else in the output is only tested.
- A screenful is the matches after `--skip`, up to `--limit` of them. Successive screenfuls make up exactly the full list, if the matches haven't changed in between.
- The usual output and `--json` are given the same screenful, and `--json` is given the count of all the matches.

The proofs take the libraries' own claims as given, and most say nothing of a call that panics.

## What's checked at run time
A build and a search each check that every page was read by exactly one core, and panic if it wasn't. The proofs above rely on that check.

## What's only tested
- The four jobs at the top of "What's proved". So it's only tested that a build and a search find the same words in a page, and that a page with a word in a script without spaces has all of its letters and pairs.
- That the cores hand back what they worked out, in `Site.share_out` and `Walk.list_beside`.
- That what's left open in a `<noscript>`, a drawing or a formula hides no words after its end, where their tags end a word, and which charset a page is read in.
- Front matter, headings, and counting the hits in a page's body. So it's only tested that the share, the index's age, and the words' order or repetition don't change the order.
- The snippets, and all that's printed, which includes that `--json` is valid and agrees with the usual output.
- That hashed words have few false candidates.
- That the quick way to read an index accepts a good one. If it didn't, a search would read the file whole.
- That a build which is killed, or whose disk fails, leaves the old index, that a search can overlap a build, and that an unreadable page or folder fails the command.

Whole searches are compared with a plain look at every page, on generated sites and on the large one in test/large.py. test/results.py compares their order, screenfuls, JSON and `--without` with a model in Python.

Each fast part is also compared with a plain version, on generated inputs:

| Fast | Plain |
|-|-|
| `Scanner`, `Markup` and src/markdown.stet | `Page.parse` |
| `tokens.each_token`, outside a noscript, a drawing or a formula | `html.tokens` |
| `words.each_word` and `Lexicon` | `words.plain_each_word` |
| `Finder` | `hits_in`, in src/plain.tests |
| `Tally` | `confirm`, in src/plain.tests |
| `Sieve` | `is_left_out`, in src/plain.tests |
| `corpus.build` | `plain_build.build` |
| `Signatures.add_words` | `Signatures.add_words_plainly` |
| `index_file.skim` | `index_file.decode` and `Triage.new` |
| `Walk` | `io.walk` |
