# Reviews

## 2027-01-07, of 7af0bf6

### Bugs, worst first
Each input is a whole site of one page, a.html, unless it says otherwise. Build it with `index site -o site.idx`, and then run `search site site.idx` with the words given. No warning is printed in any of them.

**1. The parts of a MathML formula run together into one word.**

    <p>It costs <math><semantics><mn>42</mn><annotation encoding="application/x-tex">42</annotation></semantics></math> euros.

- Right: `42` finds the page, `4242` doesn't, and `euros --without 42` leaves it out (rules 1, 2 and 10). A reader sees "42", and NOTES.md says that an annotation counts as words.
- Seen: `42` has no match. `4242` prints `It costs [4242] euros.`, and `euros --without 42` shows the page.
- The same happens above and below a fraction's bar. With `<p>Speed is <math><mfrac><mtext>distance</mtext><mtext>time</mtext></mfrac></math>.`, `distance` has no match, and `speed --without time` prints `[Speed] is distancetime.` The cells of an `<mtable>` run together too.

**2. So do the lines of a drawing's label.**

    <svg><text><tspan x="0" y="20">Load</tspan><tspan x="0" y="40">balancer</tspan></text></svg>

- Right: `load balancer` finds the page, and `loadbalancer` doesn't (rules 1 and 2). A reader sees two words on two lines, and this is SVG's usual way to write a label of several lines. NOTES.md says that "other inline tags" don't end a word, but I don't think that an owner means a new line by that.
- Seen: `load balancer` has no match, and `loadbalancer` prints `[Loadbalancer]`.

**3. Some ruby readings end up inside the word below them.**

    <p><ruby>東<rt>とう<br>tō</rt>京<rt>きょう<br>kyō</rt></ruby>に行く

- Right: `東京` finds the page, and `行く --without 東京` leaves it out (rules 1 and 10). NOTES.md says that a reading is searched apart from its word.
- Seen: `東京` has no match, and the other search prints `東 tō京 kyōに[行く] とう きょう`.
- A reading that's written straight in the older `<rtc>` does it too: `green` doesn't find `<p><ruby>green<rtc>midori</rtc></ruby> tea`.

**4. A `<meta>` that's only an example in a `<textarea>` sets the page's charset.** The page is valid UTF-8, and declares no charset of its own:

    python3 -c 'print("<p>" + "word " * 300 + "<textarea><meta charset=\"iso-8859-1\"></textarea><p>café")' > site/a.html

- Right: `café` finds the page. NOTES.md says that a page is decoded as a browser would. The example is text and not a tag, and it's past the first 1,024 bytes, where a browser's early look for a charset ends.
- Seen: `café` has no match, `word --without café` shows the page, and a snippet has `cafÃ©`. The same example in a `<script>` or a comment is rightly ignored.

**5. A tie doesn't go by bytes if a name isn't UTF-8.** This one is slight. The site has `é.md` (bytes C3 A9) and `$'\xc0.md'`, and each holds `tea`.

- Right: `tea` lists the second first, since NOTES.md says that ties go by the bytes of the name.
- Seen: `é.md` is first.

### For the owner to decide
These follow README.md and NOTES.md, but could hurt a user. I saw each of them.

- **Words that only CSS sets apart are joined, and so are missed.** `import` doesn't find a numbered line of code, `<span class="ln">1</span><span class="cl">import os</span>`. A minified menu, `<a href=/>Home</a><a href=/t>tea</a>`, becomes "Hometea".
- **Text that a reader doesn't see now hides pages, through `--without`.** `--without javascript` drops a page for its `<noscript>Enable JavaScript</noscript>`, and `--without post` drops one for `layout: post` in its front matter. A `<video>`'s fallback and a drawing's `<desc>` count as words too.
- **A snippet can show what the published page doesn't.** A Markdown page's `<!-- private note -->` and front matter are searched and printed, even with `draft: true`. That matters behind a public search box.
- **One bad byte garbles a whole UTF-8 page that declares no charset,** and so does a file cut short within a letter. In a Markdown page with a stray byte 92, `café` is missed, and nothing says why.
- **`--size-only` misses an edit of the same size.** After `tea npm` becomes `tea pip`, both `pip` and `tea --without npm` find nothing.
- **A page that's only linked into the site is never found.** `index` names the link, but a search says nothing of one that was added since.
- **`--json` replaces direction marks,** which are ordinary in Hebrew and Arabic: the title `שלום&rlm; tea` has U+FFFD in it. A name that isn't UTF-8 is changed the same way, so a script can't link to it, and two such pages can have one name.
- **`--json` doesn't escape for HTML.** A title's `&lt;img src=x onerror=f()&gt;` comes out as a live tag, so the search box has to escape it.
- **An index that's cut short within its first line can't be rebuilt** until it's deleted by hand, since `index` takes it for another file.
- **Japanese is far slower than README.md's times.** On 5,000 generated pages of 60 MB, a build took 4.6 s, and a search that matched every page took 2.2 s. `--without 東京都` doubled that, where the ticket hoped for a quicker search.

### Tried, with nothing wrong
- About 2,500 searches of 1,723 real pages (61 MB of software manuals and licenses), at four shares, with and without `--without`. The pages, order and classes agreed with a separate model in Python, and the counts added up.
- 3,000 searches of generated pages with awkward markup, fences, front matter and words at the ends of pieces. The fast reader with an index gave the same pages, titles, classes and snippets as the plain reader with none.
- Seventeen charset labels, byte order marks, odd file names, odd options, and times before 1970 and after 2200.
- An index cut at every third byte, and 2,500 forged ones with a right checksum, through `search` and `inspect`. Every cut one was refused, and none crashed.
- An index through a pipe or inside the site, a site through a link, output into the site or a full disk, one core, few file handles, and 1,500 searches while a page and the index were being replaced.
- Twenty-seven kinds of extreme page, of up to 40 MB, such as one endless word, comment or attribute. No command took more than 6 s.

I had no browser here, so what a reader sees is from the HTML, SVG and MathML standards as I know them.

## 2027-01-07, a second review, of 42f3486
The code is as the review above found it, so its five bugs are still open. These are new.

### Bugs, worst first
As above, each input is the whole of a.html unless it says otherwise, and no warning is printed. The first three each take one slip in the markup that a browser forgives, so the page's author wouldn't know of it.

**1. A frame that isn't closed inside `<noscript>` hides the rest of the page.** A tag manager's snippet is a frame in a `<noscript>` at the top of every page, so if it's written this way, a whole site loses its text.

    <title>Tea</title><body><noscript><iframe src="ns.html" height="0" width="0"/></noscript><p>Use cooler water.

- Right: `water` finds the page, and `tea --without water` leaves it out (rules 1 and 10). With scripts on, a browser ends a `<noscript>` at `</noscript>` whatever it holds, and shows the paragraph.
- Seen: `water` has no match, and the other search shows the page, with an empty snippet. An unclosed `<style>` or comment there does the same. With `</iframe>`, the page is found.

**2. A charset that's declared just after `<body>` is ignored.**

    python3 -c 'open("site/a.html", "wb").write("<html><body><meta charset=\"windows-1251\"><p>tea привет".encode("cp1251"))'

- Right: `привет` finds the page, and `tea --without привет` leaves it out. NOTES.md says that a page is decoded as a browser would, by its `<meta>` charset. A browser takes one from anywhere in the first 1,024 bytes, and doesn't stop at `<body>`.
- Seen: `привет` has no match, and the other search prints `[tea] ïðèâåò`. So every Russian word of the page is missed. It's the same with `http-equiv`, and with Shift JIS. With the `<meta>` before `<body>`, the page is found.

**3. After an icon that lacks its `</svg>`, a script can hide the rest of the page.**

    <title>Tea</title><div><svg><use href="#home"/></div><script>for(i=0;i<n;i++){}</script><p>Use cooler water.

- Right: `water` finds the page, and `tea --without water` leaves it out. In a browser, `</div>` ends the drawing too, so the script is an ordinary one and the paragraph is shown.
- Seen: `water` has no match, and the other search shows the page, with an empty snippet. It's the same in an `<a>` or a `<button>`. With `</svg>`, the page is found.

**4. If the site is switched during a build and then switched back, pages are missed until the next build.** That's a deploy through a link and then a rollback. It's rare, since the switch has to fall within the build.

    mkdir v1 v2 && ln -s v1 site
    for n in $(seq 3000); do echo green > v1/$n.md; echo black tea > v2/$n.md; done
    seq 999999 | tee v1/{a..h}.txt v2/{a..h}.txt > /dev/null    # to make the build last
    sitesearch index site -o site.idx & sleep 0.05; ln -sfn v2 site; wait; ln -sfn v1 site
    sitesearch search site site.idx green

- Right: 3,000 matches (rule 1), or else a build that fails. NOTES.md excuses an edit that keeps a page's size and time, but no file was edited, and the two versions differ in size.
- Seen, three times in three: the build succeeds, and the search prints `0 matches; 0 candidates, 0 false`. On another site, a switch partway through left 332 matches of 3,000.

**5. Some emoji join the word after them.** This one is slight.

    <p>ℹ️Note: 1️⃣Install it. ✅Done

- Right: `note` and `install` find the page, as `done` does. Unicode builds those two emoji on a letter and a digit, but a reader sees a picture and then a word.
- Seen: neither has a match, and `done --without install` shows the page.

**6. Some scripts that have no spaces are split as if they had them.** This one is slight too.

    <p>注音ㄅㄆㄇㄈ

- Right: `ㄅㄆ` finds the page. NOTES.md says that in a script without spaces, a page holds a word if it has its letters together anywhere. These are Bopomofo, which is written among Chinese.
- Seen: no match, and `注音 --without ㄅㄆ` shows the page. It's the same with Javanese (`ꦗꦮ` in `ꦲꦏ꧀ꦱꦫꦗꦮ`), Yi and Tai Tham.

**More cases of the first review's bugs 1 and 2,** for whoever fixes those: `area<math display="block"><mi>A</mi></math>grows` is one word, and so is the plain text of two `<foreignObject>` or `<textPath>` elements in a row.

### For the owner to decide
I saw each of these. An owner could have wanted them, but they could hurt a user.

- **A word in two scripts is searched as two words, anywhere in the page.** `3月` (March) shows a page that only has `5月3日` (May 3), and `--without 3月` hides it. `ビタミンC` finds `ビタミンAとC言語`. The tests show that this is meant, but NOTES.md doesn't say it, and can be read to rule it out.
- **A zero-width space ends a word, though a reader sees nothing there.** Thai and Khmer pages use it to let lines wrap, so `ภาษาไทย` misses `ภาษา&#8203;ไทย`, and `getElementById` misses `get&#8203;Element&#8203;ById`. A `<wbr>`, which does the same job, doesn't end a word. NOTES.md doesn't mention it.
- **A word can't be found by its reading if each letter has its own.** `とうきょう` misses `<ruby>東<rt>とう</rt>京<rt>きょう</rt></ruby>`.
- **A correction makes a number that isn't on the page.** `<del>20</del><ins>15</ins>` is found by `2015` and not by `15`.
- **A `<template shadowrootmode="open">` isn't searched,** though a browser shows what it holds.
- **A picture that's embedded in Markdown gives false matches.** Its base64 is cut into words at each `/` and `+`, so `tea` finds `…/tea+…` there, and the snippet is base64.
- **A visitor's words can be taken for options.** With `--json`, a search for `-h` prints the usage and exits with 0. Putting `--` before the words is the cure, and README.md's "For scripts" doesn't mention it.
- **A page that's removed while a search runs fails the whole search,** with exit code 2. So a search box can fail while the site is regenerated.

### Tried, with nothing wrong
- About 5,200 searches of 434 generated sites against a separate model in Python, with Japanese and Thai words that overlap, and with pages edited, renamed and removed under an old index. The pages, order, classes and counts agreed. Each of 23,000 snippets was its page's own text, from the first stretch with the most search words.
- Forty-one charset labels in short and long pages, a `<meta>` far into the head, and text that only resembles a declaration.
- Site and index paths with `.`, `..`, `/./` and links, odd values of `--share`, and closed or full standard streams.
- Three builds at once into one index, with one of them sent a signal at a random moment, forty times. The index was always whole, and no file was left behind.
- 100,000 pages, folders 900 deep, a page of 4.4 GB, a search of 20,000 words, 2,000 `--without`s, and twelve kinds of extreme page. The slowest command took 10 s, to index the 4.4 GB page.

I had no browser either, so what one does in bugs 1 to 3 is from the HTML standard as I know it. I didn't try unreadable files, and the issue left out the check of what README.md calls proved.
