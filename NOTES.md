# Notes

## Rules that must always hold
1. A page that holds all the search words is never missed, unless it has all the words of a `--without`.
2. A page that lacks one of the search words is never shown.
3. A word gets its own row exactly when it's on more than the chosen share of pages.
4. The reported count of false candidates is exact.
5. Of two words that are hashed into signatures, the rarer never gets fewer bits.
6. A damaged index is refused, and a failed build leaves the old index in place.
7. The order depends only on the pages as they are now and the search words. The share, the index's age, and the words' order or repetition never change it.
8. Successive screenfuls, put end to end, are exactly the full list, with no page lost or repeated.
9. `--json` gives valid JSON with the same pages, order and text as the usual output, whatever a page holds.
10. A page that has all the words of a `--without` is never shown.
11. `--without` never changes the order, the class or the snippet of a page that remains.
12. What's left open in a `<noscript>`, a drawing or a formula never hides the words that come after its end. A comment, a quote or a script in a drawing isn't left open if something later in the page closes it. So in `<svg><!-- a</svg>b<!-- c -->`, "b" is in the comment, as it is to a browser.

## Other rules
These are the ones that neither SPEC.md nor README.md gives.

### Pages
- A page is a file that ends in .html, .htm, .md, .markdown or .txt, in any case. Hidden files and folders are left out. So are symbolic links, which `index` names on standard error.
- A page is decoded as a browser would: by its byte order mark or `<meta>` charset, or else as UTF-8 if it's valid, and as Windows-1252 if not. The first `<meta>` that names a known charset counts, if it's before `<body>` or all within the first 1,024 bytes.
- If a page or folder that's needed can't be read, the command fails, and gives no partial index or results.

### Words
- A word is a run of letters and digits, compared without regard to case. Accents count, and there's no stemming. A byte in a search that isn't UTF-8 separates words, as punctuation does. Case follows Unicode's default rules, so "istanbul" doesn't find "İstanbul", and "tea" doesn't find the full-width "ＴＥＡ".
- In a script that has no spaces, such as Chinese, Japanese or Thai, a search word is a run of letters, and a page holds it if it has them together anywhere, with no space or line break between them. The index stores each letter and each pair of neighbors as a word, so the share and `inspect` are about those, and a page that only has the pairs in different places is a false candidate.

### HTML
- The title and the text count, even text that CSS hides, what a `<noscript>` holds and a formula's annotation. Attributes, comments, scripts, styles and templates don't, and nor does what `<iframe>`, `<noframes>` and `<noembed>` hold for old browsers. A tag in something that doesn't count is no tag.
- These tags end a word, and a snippet has a space there. Other inline tags don't, even in a formula's text.
  - The start and end of a block, a picture, a player, a frame, a form's field, a quotation or a superscript.
  - The start and end of `<math>`, and of every MathML element in it.
  - The start and end of a drawing's `<text>`, `<textPath>` or `<foreignObject>`, and the start of a `<tspan>` that has an `x`, `y` or `dy` attribute.
- A heading runs from an `<h1>` to `<h6>` start tag to the next start or end tag of any of those six, or the page's end.
- A reading that ruby writes above a word is searched apart from it, as if it came at the end of the page. So it's only in a heading that runs to the page's end.
- Whatever is left open in a `<noscript>`, a drawing or a formula, even a heading, ends with it, as if its end tag were there.
  - A `<noscript>` ends at the first `</noscript>`, even one in a comment.
  - A drawing or a formula that's left open ends with the element that it's in, or at a tag such as `<p>` that a browser ends it at, and a word ends there too. An end tag that closes nothing is ignored.
  - A comment, a script or a tag in a drawing or a formula that has no end in the rest of the page stops at the first end tag that closes any part of that drawing or formula.

### Markdown and text
- Markdown is searched as it's written, with its links' addresses. In Markdown or text, a first line that begins with `# ` is the title.
- If a Markdown page's first line is exactly `---`, and a later line is too, the lines between are front matter. Its first line that begins with `title:` gives the title: the rest of that line, trimmed, less one pair of matching single or double quotes around it. That whole line leaves the page's text, and the others stay, both `---` included. Lines end in LF or CRLF.
- In Markdown, a heading is a line that begins with one to six `#` and a space, outside front matter and fenced code. A fence runs from a line that begins with three backticks or three tildes to the next that begins with the same three, or the page's end, and can't begin in front matter.

### The index
- The share is from 0 to 100, with up to two decimal places.
- A word on fewer than eight pages gets all eight bits, however small the site is, unless it has its own row.
- A page's length is the number of bits that its distinct words set in its signature.
- `index` only replaces an index or an empty file, and won't give an index a page's name. So `--out` can't be a device or a stream, and if it's a link, that has to lead to an index.
- If `index` saves the index and then can't print its summary, it exits with 2, and the new index stays.
- An index from another version of the format or of Unicode is refused.

### Searching
- A page has changed since the build if it has another size or modification time. A new or changed page is never counted as a candidate, true or false, and the summary counts it apart.
- In the order, a title's length is its Unicode code points as it's printed, with single spaces. A score counts the hits in title and text together, uses the file's present size, and is compared exactly. Ties go by the bytes of the name.
- Each match has one snippet, of the first stretch that has the most different search words.
- Each `--without` needs a letter or a digit. Every page that's read is checked for its words, whatever the index says of them, and one that's left out is no match for the counts, the exit code, `--skip`, `--limit` and `--json`.
- `--skip` is a whole number from 0 and `--limit` one from 1, of any size and in digits alone.
- `--json` replaces unsafe characters as the usual output does, and only escapes `"` and `\`.
