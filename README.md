# sitesearch

sitesearch is a command that searches a personal website of a few thousand HTML, Markdown and text pages. You build an index of the site, which is small enough to download. A search uses the index to choose which pages to read, and prints those that hold all of your words, best first, each with a snippet.

## Try it
Run these from the top of the project. They build the program, make a site of two pages, index it and search it.

    stet build -o tmp/sitesearch
    mkdir -p tmp/site && cd tmp
    echo '<title>Tea</title><p>Green tea needs cooler water.' > site/tea.html
    echo 'Flour, water and salt.' > site/bread.md
    ./sitesearch index site -o site.idx
    ./sitesearch search site site.idx green water

The search prints each page's name, title and snippet, and then its counts on standard error:

    tea.html: Tea
      [Green] tea needs cooler [water].
    1 match; 1 candidate, 0 false

A *candidate* is a page that the index says may have the words. The search reads each one to make sure, and a candidate that turns out not to match is a *false* one, which is never shown.

## Indexing a site
`sitesearch index SITE -o INDEX` reads the pages in the folder SITE, and saves their index. Run it again when the site changes. Until then, a search also reads every page that's new or changed, which takes longer.

The index records a common word exactly, in a row with one bit for each page, which is called the word's *own row*. Other words share their bits, which keeps the index small, but makes a few false candidates. A word gets its own row if it's on more than `--share` percent of the pages, which is 10 by default, so a lower share gives more words their own rows.

`sitesearch inspect INDEX` describes an index, and `sitesearch inspect INDEX WORDS...` says how each word is stored.

## Searching
`sitesearch search SITE INDEX WORDS...` needs the site as well as its index. It looks for whole words and ignores case. Punctuation separates words, so "e-mail" is a search for "e" and "mail".

- `--without WORDS` leaves out each page that has all of those words, in its title and text together. Its one value is split as a search is. It may be given several times, and any one is enough to leave a page out. The pages that remain are printed as they would be without it, and only they count as matches.
- `--skip N` and `--limit N` print one screenful. They leave out the first `--skip` matches, and print at most `--limit` of the rest. The counts and the exit code are still the whole search's.
- `--size-only` tells which pages have changed by their sizes alone. Copying or downloading a site changes its files' times, so pass it there, or every page is read.
- `--json` prints one line for a script, as "Behind a search box" shows.

The exit code is 0 on success, 1 if a search finds nothing, and 2 for any error. As with other commands, a pipe that's closed early may end it with 141.

### The order
Matches come in three classes:
1. In the `title` class, a page's title holds every search word. Shorter titles come first.
2. In the `heading` class, one single heading holds every search word.
3. The `text` class has the rest.

Within a class, and between titles of one length, the higher score comes first, and ties go by name. A page's score is the hits of the search word that it has least often, divided by its file's size in bytes plus 5,000.

HTML's headings are `<h1>` to `<h6>`, Markdown's are lines that begin with `#` signs and a space, and text files have none. A Markdown page's title is a first line that begins with `# `, or the `title:` line of its front matter. NOTES.md has the exact rules.

### Behind a search box
**A search box has to put `--` before a visitor's words.** Otherwise a word such as `-h` is taken for an option.

    ./sitesearch search site site.idx --json -- green water

That prints this on standard output:

    {"matches":1,"results":[{"page":"tea.html","title":"Tea","in":"text","snippet":["","Green"," tea needs cooler ","water","."]}]}

`matches` counts them all, and `results` has the screenful. `in` is the class, and a missing title is `""`. `snippet` alternates plain text and hits, and begins and ends with plain text, which may be empty. With no match the list is empty, and after an error nothing is printed on standard output.

The strings aren't escaped for HTML, so the search box has to escape them.

## Known limits
The likeliest come first.

- **Words that only CSS sets apart are joined,** and so are missed. A minified menu, `<a>Home</a><a>tea</a>`, becomes "Hometea", a line number joins the code after it, and `<del>20</del><ins>15</ins>` becomes "2015".
- **A snippet can show what the published page doesn't.** A Markdown page's `<!-- private note -->` and front matter are searched and printed, even with `draft: true`.
- **Text that a reader doesn't see can find a page, or leave it out.** That includes a `<noscript>`, a video's fallback, a drawing's `<desc>`, and in Markdown a link's address or an embedded picture. So `--without post` drops a page for its `layout: post`.
- **Little of Markdown is understood.** Underlined headings and indented fences aren't, and nor are escapes, comments or values of several lines in front matter.
- **Some text is never searched.** That's a page that's only a symbolic link in the site, and what a `<template shadowrootmode>` shows.
- **An edit that keeps a page's size and time can be missed** until the next build. With `--size-only`, or a tool that gives every file one time, it only has to keep the size.
- **The site should hold still during a command.** A search fails if a page is removed while it runs. If the site is swapped during a build and then swapped back, pages can be missed until the next build.
- **Some words are split or joined where a reader wouldn't expect.** `<mi>a</mi><mi>b</mi>` is two words, and so is a label's word that's placed in parts by `<tspan x=…>`, or one with a zero-width space in it. The emoji ℹ️ and 1️⃣ join the word after them.
- **Scripts without spaces have limits of their own.** Japanese is far slower than English, at seconds for 60 MB. A word in two scripts is searched as two, so `3月` finds `5月3日`. Bopomofo, Javanese, Yi and Tai Tham are split as if they had spaces.
- **Ruby can hide a word.** A reading that has a `<br>` or is straight in an `<rtc>` gets into the word below it, and a word can't be found by its reading if each letter has its own.
- **A page can be read in the wrong charset,** with no warning. One bad byte garbles a UTF-8 page that declares none, and an example `<meta>` in a `<textarea>` can be taken for a real one. A `<meta>` charset in the head, past the first 1,024 bytes, is missed if a `<noscript>` before it leaves a comment open.
- **Direction marks are printed as U+FFFD,** even by `--json`. So are the bytes of a file's name that aren't UTF-8, which means that a script can't link to such a page, and that it may be out of order in a tie.
- **An index that's cut short within its first line has to be deleted by hand,** since `index` takes it for some other file.

## How it works
Each page is a column of bits, stored a row at a time, so that one AND tests sixty-four pages. Beside the own rows, a page has a *signature*, which is a short run of bits that all its other words are hashed into. A rare word sets eight of them, and a commoner one fewer. Pages of similar length are grouped, and share a signature size that leaves a signature about half full at most. A search combines its words' rows, and the pages that are left are its candidates. The file's layout is at the top of src/index_file.stet, and src/layout.stet spells it out for the proofs.

The index also leaves out a page, unread and not as a candidate, if it shows that the page has a `--without`'s words. It only shows that when each word has its own row, and none is three or more letters of a script without spaces, since a page can have another word's bits by chance. For other words, the candidates are read, and those that are then left out count as false. So `--without` makes a search quicker when its words are common ones.

Listing, reading and building use all cores. In src/scanner.stet, vector code takes the text out of ordinary UTF-8 pages, and reads a long one in pieces. A page in another charset, or with unusual markup such as a `<template>`, ruby or MathML, is read whole by the plain reader in src/pages.stet, which is slower. So is one where it takes more than a glance to tell what's left open, as with an unclosed frame in a `<noscript>`. An ordinary icon isn't such a case, even without its `</svg>`. A Markdown page that begins with `---` is held in memory as far as the next such line. A search checks all of the index, but keeps only what it says of each page.

`python3 bench/load.py FOLDER PROGRAM...` makes a site of 5,000 pages and 62 MB, and times builds of the program on it. On four cores its 4 MB index takes about 130 ms and 45 MB of memory. A search takes about 7 ms and 5 MB, or 40 ms and 11 MB if nearly every page matches.

## What's proved
A rule that's proved holds for every input, and not just for those that a test tried. The rules below are proved of the code that the commands run. They all rely on four jobs that are only tested:
- Reading the command line, and splitting a search and each `--without` into words.
- Listing the site's pages.
- Finding each page's own words, with none missed, and none added or left over from the page before.
- Printing the answer.

So "a page has a word" below means that the program found it there. In a script without spaces, the index only knows letters and pairs of letters, so it's only tested that it never rules out a page wrongly for a longer word. src/model.stet says what a site's index has to be, and src/rules.stet derives the spec's rules from that.

**Building**
- `index` saves the whole index of the listed pages in one step, and the program changes no other file. It first checks what it would replace, though that check's answer is only tested.
- A word gets its own row exactly when it's on more than the share of pages. That row has just the pages that have the word. Of the other words, a rarer one never gets fewer bits.
- The index has the same words, groups and bits whichever core read each page.

**The file**
- A saved index reads back as it was, if the disk gave valid sizes and times.
- A search uses only the rows that it needs, but gets the same candidates, sizes and times as from the whole index, as long as nothing rewrites the file meanwhile.
- An index is only accepted with the right checksum, so one in which a single byte has changed is refused. Other damage is only tested.
- No file can crash the code that reads an index, or that picks a search's candidates from it. What `inspect` then does with a forged one is only tested.

**Searching**
- A page is only left unread if it looks unchanged and, at the build, it lacked a search word or had all of a `--without`'s words. It looks unchanged if it has the same name, size and time, or with `--size-only` the same name and size.
- When the index is asked about a `--without` whose words all have their own rows, a page that had them all at the build isn't a candidate. Choosing which ones to ask about is only tested.
- A page that's read is a match exactly when its title and text together have every search word, and don't have all the words of any `--without`.
- No match is dropped or added afterward, and the count of false candidates is exactly the number of candidates that didn't match.
- Unless there's an error, a search reads every page that the index doesn't rule out, and exits with 1 exactly when none matched.

**The order and screenfuls**
- A match is in the `title` class exactly when its title has every search word. Whether one of its headings has them all is only tested.
- A match's score is from its file's size and the search word that it has least often, in title and text together. Counting the hits in the text is only tested.
- Given their classes, titles and hits, the matches are sorted as "The order" says, with exact scores. The order in which the pages were read makes no difference.
- A page's class, score and snippet are worked out from the search words alone, and leaving pages out can't reorder the rest. That `--without` changes nothing else in the output is only tested.
- A screenful is the matches after `--skip`, up to `--limit` of them. Successive screenfuls make up exactly the full list, if the matches haven't changed in between.
- The usual output and `--json` are given the same screenful, and `--json` is given the count of all the matches.

The proofs take the libraries' own claims as given, and most say nothing of a call that panics.

## What's checked at run time
A build and a search each check that every page was read by exactly one core, and panic if it wasn't. The proofs above rely on that check.

## What's only tested
These are checked by tests, and have no proof:
- The four jobs at the top of "What's proved". So it's only tested that a build and a search find the same words in a page, and that a page with a word in a script without spaces has all of its letters and pairs.
- That the cores hand back what they worked out, in `Site.share_out` and `Walk.list_beside`.
- That what's left open in a `<noscript>`, a drawing or a formula hides no words after its end, where their tags end a word, and which charset a page is read in.
- Front matter, headings, and counting the hits in a page's body. So it's only tested that the share, the index's age, and the words' order or repetition don't change the order.
- The snippets, and all that's printed, which includes that `--json` is valid and agrees with the usual output.
- That hashed words have few false candidates.
- That the quick way to read an index accepts a good one. If it didn't, a search would read the file whole.
- That a build which is killed, or whose disk fails, leaves the old index, that a search can overlap a build, and that an unreadable page or folder fails the command.

Whole searches are compared with a plain look at every page, on generated sites in src/scenes/ and on the large one in test/large.py. test/results.py compares their order, screenfuls, JSON and `--without` with a model in Python, and test/left_open.py times pages that leave 200,000 elements open.

Each fast part is also compared with a plain version, on generated inputs:

| Fast | Plain |
|-|-|
| `Scanner`, `Markup` and src/markdown.stet | `Page.parse` |
| `tokens.each_token`, outside a noscript, a drawing or a formula | `html.tokens` |
| `words.each_word` and `Lexicon` | `words.plain_each_word` |
| `Finder` | `hits_in`, in src/plain.tests |
| `Tally` | `confirm`, in src/plain.tests |
| `Sieve` | `is_left_out`, in src/plain.tests |
| `corpus.build` | `plain_build.build` |
| `Signatures.add_words` | `Signatures.add_words_plainly` |
| `index_file.skim` | `index_file.decode` and `Triage.new` |
| `Walk` | `io.walk` |
