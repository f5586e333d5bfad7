# Notes

## Open questions
The spec leaves these open. Each has the answer that the program gives today.
- **What is a word?** A run of letters and digits, compared without regard to case. Accents count, there's no stemming, and punctuation separates words, so "e-mail" is a search for "e" and "mail". Case follows Unicode's default rules, so "istanbul" doesn't find "İstanbul", and "tea" doesn't find the full-width "ＴＥＡ". Folding those too would find more, and would show pages that only have a near spelling.
- **What about scripts that have no spaces,** such as Chinese, Japanese and Thai? There a search word is a run of letters, and a page holds it if it has them together anywhere, with no space or line break between them. The index stores each letter and each pair of neighbors as a word, so the share and `inspect` are about those, and a page that only has the pairs in different places is a false candidate.
- **What if the site has changed since it was indexed?** A search reads every page that's new, or has another size or modification time, so that none is missed. An edit that keeps both isn't noticed, and that page can be missed until the next build. That can happen where a tool gives every file one fixed time, or with `--size-only`. Noticing it for certain would mean reading every page in every search.
- **Is a symbolic link a page?** No, so a page that's only linked into the site is never found. Following links would let a search show files from outside the site.
- **Does a page hold words that a reader can't see?** Text that CSS hides, a Markdown link's address and a formula's annotation all count, so a page can be shown for them. Leaving them out would take a style engine and a Markdown parser.
- **What is a page's length?** The number of bits that its distinct words set in its signature, since that's what the signature's size has to suit.

## Rules that must always hold
1. A page that holds all the search words is never missed.
2. A page that lacks one of the search words is never shown.
3. A word gets its own row exactly when it's on more than the chosen share of pages.
4. The reported count of false candidates is exact.
5. Of two words that are hashed into signatures, the rarer never gets fewer bits.
6. A damaged index is refused, and a failed build leaves the old index in place.

## Other rules
- A page is a file that ends in .html, .htm, .md, .markdown or .txt, in any case. Hidden files and folders are left out. So are symbolic links, which `index` names on standard error.
- In HTML, the title and the text count, but not attributes, comments, scripts, styles, templates, or what `<iframe>`, `<noframes>` and `<noembed>` hold for old browsers. A block, a picture, a player, a frame, a form's field, a quotation or a superscript ends a word, and other inline tags don't.
- A reading that ruby writes above a word is searched apart from it, as if it came at the end of the page.
- Markdown is searched as it's written, links included. In Markdown or text, a first line that begins with `# ` is the title.
- A page is decoded as a browser would: by its byte order mark or `<meta>` charset, or else as UTF-8 if it's valid, and as Windows-1252 if not.
- A word on fewer than eight pages gets all eight bits, however small the site is, unless it has its own row.
- A byte in a search that isn't UTF-8 separates words, as punctuation does.
- The share is from 0 to 100, with up to two decimal places.
- Matches come in order of how often the search words appear, and then by name. Each has one snippet, of the first stretch that has the most different search words.
- A new or changed page is never counted as a candidate, true or false. The summary counts such pages apart.
- If a page or folder that's needed can't be read, the command fails, and gives no partial index or results.
- `index` only replaces an index or an empty file, and won't give an index a page's name. So `--out` can't be a device or a stream, and if it's a link, that has to lead to an index.
- If `index` saves the index and then can't print its summary, it exits with 2, and the new index stays.
- An index from another version of the format or of Unicode is refused.
