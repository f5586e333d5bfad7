# Notes

## Open questions
The spec leaves these open. Each has the answer that the program gives today.
- **What is a word?** A run of letters and digits, compared without regard to case. Accents count, there's no stemming, and punctuation separates words, so "e-mail" is a search for "e" and "mail".
- **What about scripts that have no spaces,** such as Chinese, Japanese and Thai? There each letter is a word, and so is each pair of neighbors. A search for three or more letters therefore finds a page that has each of their pairs, even in different places.
- **What if the site has changed since it was indexed?** A search reads every page that's new, or has another size or modification time, so that none is missed. An edit that keeps both can't be noticed.
- **What is a page's length?** The number of bits that its distinct words set in its signature, since that's what the signature's size has to suit.

## Rules that must always hold
1. A page that holds all the search words is never missed.
2. A page that lacks one of the search words is never shown.
3. A word gets its own row exactly when it's on more than the chosen share of pages.
4. The reported count of false candidates is exact.
5. Of two words that are hashed into signatures, the rarer never gets fewer bits.
6. A damaged index is refused, and a failed build leaves the old index in place.
