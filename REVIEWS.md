# Reviews

## 2027-01-07, of 7af0bf6

### Bugs, worst first
Each input is a whole site of one page, a.html, unless it says otherwise. Build it with `index site -o site.idx`, and then run `search site site.idx` with the words given. No warning is printed in any of them.

**1. The parts of a MathML formula run together into one word.**

    <p>It costs <math><semantics><mn>42</mn><annotation encoding="application/x-tex">42</annotation></semantics></math> euros.

- Right: `42` finds the page, `4242` doesn't, and `euros --without 42` leaves it out (rules 1, 2 and 10). A reader sees "42", and NOTES.md says that an annotation counts as words.
- Seen: `42` has no match. `4242` prints `It costs [4242] euros.`, and `euros --without 42` shows the page.
- The same happens above and below a fraction's bar. With `<p>Speed is <math><mfrac><mtext>distance</mtext><mtext>time</mtext></mfrac></math>.`, `distance` has no match, and `speed --without time` prints `[Speed] is distancetime.` The cells of an `<mtable>` run together too.

**2. So do the lines of a drawing's label.**

    <svg><text><tspan x="0" y="20">Load</tspan><tspan x="0" y="40">balancer</tspan></text></svg>

- Right: `load balancer` finds the page, and `loadbalancer` doesn't (rules 1 and 2). A reader sees two words on two lines, and this is SVG's usual way to write a label of several lines. NOTES.md says that "other inline tags" don't end a word, but I don't think that an owner means a new line by that.
- Seen: `load balancer` has no match, and `loadbalancer` prints `[Loadbalancer]`.

**3. Some ruby readings end up inside the word below them.**

    <p><ruby>東<rt>とう<br>tō</rt>京<rt>きょう<br>kyō</rt></ruby>に行く

- Right: `東京` finds the page, and `行く --without 東京` leaves it out (rules 1 and 10). NOTES.md says that a reading is searched apart from its word.
- Seen: `東京` has no match, and the other search prints `東 tō京 kyōに[行く] とう きょう`.
- A reading that's written straight in the older `<rtc>` does it too: `green` doesn't find `<p><ruby>green<rtc>midori</rtc></ruby> tea`.

**4. A `<meta>` that's only an example in a `<textarea>` sets the page's charset.** The page is valid UTF-8, and declares no charset of its own:

    python3 -c 'print("<p>" + "word " * 300 + "<textarea><meta charset=\"iso-8859-1\"></textarea><p>café")' > site/a.html

- Right: `café` finds the page. NOTES.md says that a page is decoded as a browser would. The example is text and not a tag, and it's past the first 1,024 bytes, where a browser's early look for a charset ends.
- Seen: `café` has no match, `word --without café` shows the page, and a snippet has `cafÃ©`. The same example in a `<script>` or a comment is rightly ignored.

**5. A tie doesn't go by bytes if a name isn't UTF-8.** This one is slight. The site has `é.md` (bytes C3 A9) and `$'\xc0.md'`, and each holds `tea`.

- Right: `tea` lists the second first, since NOTES.md says that ties go by the bytes of the name.
- Seen: `é.md` is first.

### For the owner to decide
These follow README.md and NOTES.md, but could hurt a user. I saw each of them.

- **Words that only CSS sets apart are joined, and so are missed.** `import` doesn't find a numbered line of code, `<span class="ln">1</span><span class="cl">import os</span>`. A minified menu, `<a href=/>Home</a><a href=/t>tea</a>`, becomes "Hometea".
- **Text that a reader doesn't see now hides pages, through `--without`.** `--without javascript` drops a page for its `<noscript>Enable JavaScript</noscript>`, and `--without post` drops one for `layout: post` in its front matter. A `<video>`'s fallback and a drawing's `<desc>` count as words too.
- **A snippet can show what the published page doesn't.** A Markdown page's `<!-- private note -->` and front matter are searched and printed, even with `draft: true`. That matters behind a public search box.
- **One bad byte garbles a whole UTF-8 page that declares no charset,** and so does a file cut short within a letter. In a Markdown page with a stray byte 92, `café` is missed, and nothing says why.
- **`--size-only` misses an edit of the same size.** After `tea npm` becomes `tea pip`, both `pip` and `tea --without npm` find nothing.
- **A page that's only linked into the site is never found.** `index` names the link, but a search says nothing of one that was added since.
- **`--json` replaces direction marks,** which are ordinary in Hebrew and Arabic: the title `שלום&rlm; tea` has U+FFFD in it. A name that isn't UTF-8 is changed the same way, so a script can't link to it, and two such pages can have one name.
- **`--json` doesn't escape for HTML.** A title's `&lt;img src=x onerror=f()&gt;` comes out as a live tag, so the search box has to escape it.
- **An index that's cut short within its first line can't be rebuilt** until it's deleted by hand, since `index` takes it for another file.
- **Japanese is far slower than README.md's times.** On 5,000 generated pages of 60 MB, a build took 4.6 s, and a search that matched every page took 2.2 s. `--without 東京都` doubled that, where the ticket hoped for a quicker search.

### Tried, with nothing wrong
- About 2,500 searches of 1,723 real pages (61 MB of software manuals and licenses), at four shares, with and without `--without`. The pages, order and classes agreed with a separate model in Python, and the counts added up.
- 3,000 searches of generated pages with awkward markup, fences, front matter and words at the ends of pieces. The fast reader with an index gave the same pages, titles, classes and snippets as the plain reader with none.
- Seventeen charset labels, byte order marks, odd file names, odd options, and times before 1970 and after 2200.
- An index cut at every third byte, and 2,500 forged ones with a right checksum, through `search` and `inspect`. Every cut one was refused, and none crashed.
- An index through a pipe or inside the site, a site through a link, output into the site or a full disk, one core, few file handles, and 1,500 searches while a page and the index were being replaced.
- Twenty-seven kinds of extreme page, of up to 40 MB, such as one endless word, comment or attribute. No command took more than 6 s.

I had no browser here, so what a reader sees is from the HTML, SVG and MathML standards as I know them.
