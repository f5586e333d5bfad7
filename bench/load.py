"""Times builds of sitesearch on a made-up site, and checks that they all write the same bytes.

    python3 bench/load.py FOLDER PROGRAM...

The site is made in FOLDER if it isn't there. It has 5,000 pages and about 60 MB, and each program
indexes it 10 times and searches it 200 times.
"""
import hashlib
import itertools
import os
import random
import sys
import time

PAGES = 5000
COMMONEST = """the of and to a in is that it was for on with as i he be at by this had not are but
from or have an they which one you were her all she there would their we him been has when who will
more no if out so said what up its about into than them can only other new some could time""".split()
ENTITIES = {"’": "&rsquo;", "“": "&ldquo;", "”": "&rdquo;", "—": "&mdash;", "é": "&eacute;"}


def make_words(rng):
    """Returns the words, commonest first. Rarer ones are longer, and a few have an accent."""
    words = dict.fromkeys(COMMONEST)
    while len(words) < 120_000:
        size = max(3, round(rng.gauss(3 + len(str(len(words))), 1.8)))
        letters = rng.choices("etaoinshrdlcumwfgypbvk", range(24, 2, -1), k=size)
        if rng.random() < 0.02:
            letters[rng.randrange(size)] = rng.choice("éééèüöñçàï")
        words["".join(letters)] = None
    return list(words)


def paragraphs(rng, text, link, stress):
    at = 0
    while at < len(text):
        sentences = []
        for _ in range(rng.randint(2, 7)):
            part = text[at:at + rng.randint(5, 28)]
            at += len(part)
            if not part:
                break
            part[0] = part[0].capitalize()
            for form, chance in ((link, 0.2), (stress, 0.15), ("{},", 0.7), ("“{}”", 0.12),
                                 ("{}’s", 0.2), ("{} —", 0.1), ("{} &amp;", 0.02)):
                if rng.random() < chance:
                    where = rng.randrange(len(part))
                    part[where] = form.format(part[where], rng.randrange(PAGES))
            sentences.append(" ".join(part) + ".")
        yield " ".join(sentences)


def make_site(site, words):
    rng = random.Random(2)
    weights = list(itertools.accumulate(1 / (rank + 2.7)**1.07 for rank in range(len(words))))
    menu = "".join(
        f'      <li class="menu-item"><a href="/{word}/index.html" title="{word}">{word.title()}</a></li>\n'
        for word in words[200:218]
    )
    for number in range(PAGES):
        length = 20 + int(rng.lognormvariate(6.55, 0.9))
        if number % 1000 in (7, 504):
            length = rng.randint(100_000, 400_000)
        text = rng.choices(words, cum_weights=weights, k=length)
        title = " ".join(rng.choices(words, cum_weights=weights, k=4)).title()
        name = f"{site}/{('blog', 'notes', 'trips')[number % 3]}/{2012 + number % 13}/{text[0]}-{number}"
        os.makedirs(os.path.dirname(name), exist_ok=True)
        if number % 5 == 4:
            body = "\n\n".join(paragraphs(rng, text, "[{}](/post-{}.html)", "*{}*"))
            with open(f"{name}.md", "w") as page:
                page.write(f"# {title}\n\n{body.replace('&amp;', '&')}\n")
            continue

        parts = paragraphs(rng, text, '<a href="/post-{1}.html" class="link">{0}</a>', "<em>{}</em>")
        body = "".join(f"    <p>{part}</p>\n" for part in parts)
        if number % 2:
            body = body.translate(str.maketrans(ENTITIES))
        with open(f"{name}.html", "w") as page:
            page.write(f"""<!DOCTYPE html>
<html lang="en">
<head>
  <meta charset="utf-8">
  <meta name="viewport" content="width=device-width, initial-scale=1">
  <title>{title} &ndash; My site</title>
  <link rel="stylesheet" href="/style.css?v=3&amp;dark=1">
  <script>
    for (let i = 0; i < document.links.length; i++) {{ document.links[i].rel = "noopener"; }}
  </script>
</head>
<body class="post">
  <!-- The menu -->
  <nav id="menu">
    <ul>
{menu}    </ul>
  </nav>
  <article>
    <h1>{title}</h1>
{body}  </article>
  <footer><p>&copy; 2026 Ren&eacute;e&nbsp;Example &middot; <a href='/feed.xml'>Feed</a></p></footer>
</body>
</html>
""")


def make_searches(words):
    """Ranks are spread evenly on a log scale, and one search in ten has a word that's on no page."""
    rng = random.Random(3)
    searches = []
    for number in range(200):
        search = [words[int(len(words)**rng.random()) - 1] for _ in range(rng.choice((1, 1, 2, 3)))]
        if number % 10 == 0:
            search[0] = f"absent{number}"
        searches.append(search)
    return searches


def run(program, arguments, written):
    """Returns the seconds that a run took, and adds all that it wrote to `written`."""
    reader, writer = os.pipe()
    start = time.perf_counter()
    streams = [(os.POSIX_SPAWN_DUP2, writer, 1), (os.POSIX_SPAWN_DUP2, writer, 2)]
    child = os.posix_spawn(program, [program, *arguments], os.environ, file_actions=streams)
    os.close(writer)
    with open(reader, "rb") as output:
        printed = output.read()
    _, status = os.waitpid(child, 0)
    seconds = time.perf_counter() - start
    written.update(b"%d %b" % (status, printed))
    return seconds


def main(folder, *programs):
    site, index = f"{folder}/site", f"{folder}/site.idx"
    words = make_words(random.Random(1))
    if not os.path.exists(site):
        make_site(site, words)

    written = {program: hashlib.sha256() for program in programs}
    builds, searches = ({program: [] for program in programs} for _ in range(2))
    for _, program in itertools.product(range(10), programs):
        builds[program].append(run(program, ["index", site, "-o", index], written[program]))
        with open(index, "rb") as saved:
            written[program].update(saved.read())
    for search, program in itertools.product(make_searches(words), programs):
        searches[program].append(run(program, ["search", site, index, *search], written[program]))

    for program in programs:
        built, searched = sum(builds[program]), sorted(searches[program])
        print(
            f"{program}: {built + sum(searched):.2f} s; an index {built * 100:.0f} ms; a search"
            f" {sum(searched) * 5:.1f} ms (10%: {searched[20] * 1000:.1f},"
            f" 50%: {searched[100] * 1000:.1f}, 90%: {searched[180] * 1000:.1f})"
        )
    assert len({digest.digest() for digest in written.values()}) == 1, "the programs disagree"


if __name__ == "__main__":
    main(*sys.argv[1:])
