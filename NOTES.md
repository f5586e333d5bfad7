# Notes

## Open questions
The spec leaves these open. Each has the answer that the program gives today.
- **Is a comment, a quote or a script in a drawing "left open" if something later in the page closes it?** No. In `<svg><!-- a</svg>b<!-- c -->`, "b" is in the comment, as it is to a browser, since that can't be told from markup that's been commented out. Rule 12 covers one that has no end in the rest of the page. In a `<noscript>`, the first `</noscript>` always wins.

## Rules that must always hold
1. A page that holds all the search words is never missed, unless it has all the words of a `--without`.
2. A page that lacks one of the search words is never shown.
3. A word gets its own row exactly when it's on more than the chosen share of pages.
4. The reported count of false candidates is exact.
5. Of two words that are hashed into signatures, the rarer never gets fewer bits.
6. A damaged index is refused, and a failed build leaves the old index in place.
7. The order depends only on the pages as they are now and the search words. The share, the index's age, and the words' order or repetition never change it.
8. Successive screenfuls, put end to end, are exactly the full list, with no page lost or repeated.
9. `--json` gives valid JSON with the same pages, order and text as the usual output, whatever a page holds.
10. A page that has all the words of a `--without` is never shown.
11. `--without` never changes the order, the class or the snippet of a page that remains.
12. What's left open in a `<noscript>`, a drawing or a formula never hides the words that come after its end.

## Other rules
- A page is a file that ends in .html, .htm, .md, .markdown or .txt, in any case. Hidden files and folders are left out. So are symbolic links, which `index` names on standard error.
- In HTML, the title and the text count, but not attributes, comments, scripts, styles, templates, or what `<iframe>`, `<noframes>` and `<noembed>` hold for old browsers. A block, a picture, a player, a frame, a form's field, a quotation or a superscript ends a word, and other inline tags don't.
- `<math>`, and every MathML tag in it, ends a word at both its start and its end. HTML in a formula's text, such as `<b>`, is read as it is anywhere. A snippet has a space wherever a tag ends a word.
- In a drawing's label, the start tag of a `<tspan>` with an `x`, `y` or `dy` attribute ends a word, and no other `<tspan>` tag does. A `<text>`, a `<textPath>` or a `<foreignObject>` ends one at both its start and its end.
- The words in a `<noscript>` count. It ends at the first `</noscript>`, even one in a comment, and so does whatever is left open in it, as if its end tag were there.
- A drawing or a formula that's left open ends with the element that it's in, or at a tag such as `<p>` that a browser ends it at. What's left open in it ends there too, and so does a word. An end tag that closes nothing is ignored. A comment, a script or a tag in it that has no end in the rest of the page stops at the first end tag that closes any part of the drawing.
- A reading that ruby writes above a word is searched apart from it, as if it came at the end of the page.
- Markdown is searched as it's written, links included. In Markdown or text, a first line that begins with `# ` is the title.
- If a Markdown page's first line is exactly `---`, and a later line is too, the lines between are front matter. Its first line that begins with `title:` gives the title: the rest of that line, trimmed, less one pair of matching single or double quotes around it. That whole line leaves the page's text, and the others stay, both `---` included. Lines end in LF or CRLF.
- In HTML, a heading runs from an `<h1>` to `<h6>` start tag to the next start or end tag of any of those six, or the page's end. One that's left open in a `<noscript>`, a drawing or a formula ends with that. A tag in something that doesn't count, such as a comment or a template, is no tag.
- In Markdown, a heading is a line that begins with one to six `#` and a space, outside front matter and fenced code. A fence runs from a line that begins with three backticks or three tildes to the next that begins with the same three, or the page's end. Text files have no headings.
- A page is decoded as a browser would: by its byte order mark or `<meta>` charset, or else as UTF-8 if it's valid, and as Windows-1252 if not. The first `<meta>` that names a known charset counts, if it's before `<body>` or all within the first 1,024 bytes.
- A word on fewer than eight pages gets all eight bits, however small the site is, unless it has its own row.
- A byte in a search that isn't UTF-8 separates words, as punctuation does.
- The share is from 0 to 100, with up to two decimal places.
- Matches come in three classes: `title` if the title holds every search word, then `heading` if one single heading does, and then `text`. In the first, shorter titles come first. A title's length is its Unicode code points as it's printed, with single spaces.
- Within a class, and between titles of one length, the higher score comes first, and ties go by the bytes of the name. A score is the hits of the search word that the page has least often, in title and text together, divided by the file's present size in bytes plus 5,000. Scores are compared exactly.
- Each match has one snippet, of the first stretch that has the most different search words.
- Each `--without` takes one value, which is split into words as a search is, and needs a letter or a digit. It leaves out each page that has all of those words, in its title and text together. A page is left out if any one `--without` applies, and is then no match, for the counts, the exit code, `--skip`, `--limit` and `--json`.
- A page that the index shows to have a `--without`'s words isn't read, and isn't a candidate. A candidate that's read and then left out is a false one. Every page that's read is checked for the unwanted words, whatever the index says of them.
- `--skip` is a whole number from 0 and `--limit` one from 1, of any size and in digits alone. The counts on standard error and the exit code describe the whole search.
- With `--json`, standard output is one line, even with no match, and is empty after an error. A snippet alternates plain text and hits, and begins and ends with plain text, which may be empty. Unsafe characters are replaced as in the usual output, and only `"` and `\` are escaped.
- A new or changed page is never counted as a candidate, true or false. The summary counts such pages apart.
- If a page or folder that's needed can't be read, the command fails, and gives no partial index or results.
- `index` only replaces an index or an empty file, and won't give an index a page's name. So `--out` can't be a device or a stream, and if it's a link, that has to lead to an index.
- If `index` saves the index and then can't print its summary, it exits with 2, and the new index stays.
- An index from another version of the format or of Unicode is refused.

These were open questions, and the owner has settled them:
- A word is a run of letters and digits, compared without regard to case. Accents count, there's no stemming, and punctuation separates words, so "e-mail" is a search for "e" and "mail". Case follows Unicode's default rules, so "istanbul" doesn't find "İstanbul", and "tea" doesn't find the full-width "ＴＥＡ".
- In a script that has no spaces, such as Chinese, Japanese or Thai, a search word is a run of letters, and a page holds it if it has them together anywhere, with no space or line break between them. The index stores each letter and each pair of neighbors as a word, so the share and `inspect` are about those, and a page that only has the pairs in different places is a false candidate.
- A search reads every page that's new since the build, or has another size or modification time, so that none is missed. An edit that keeps both isn't noticed, and that page can be missed until the next build. That can happen where a tool gives every file one fixed time, or with `--size-only`.
- A symbolic link isn't a page, so a page that's only linked into the site is never found.
- Text that CSS hides, a Markdown link's address and a formula's annotation all count as words, so a page can be shown for them.
- In the index, a page's length is the number of bits that its distinct words set in its signature.
- A ruby reading isn't part of the heading that it's written in. It counts as if it came at the end of the page, so it's only in a heading that runs to the page's end.
- A fence can't begin in front matter, so backticks in a description don't hide the page's headings.
- `--without` doesn't leave a page unread when the index only says that it may have the words, since that would miss pages that don't have them. Only a word's own row is exact. So a page is left out unread only if each word of the value has its own row, and none is three or more letters of a script without spaces. Otherwise it's read, and is a false candidate if it's then left out. A lower `--share` gives more words their own rows.
