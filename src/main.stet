// The sitesearch command.
import cli
import cores
import io
import printf
import ./confirm { confirm }
import ./corpus
import ./file_kinds
import ./index { Index }
import ./index_file
import ./model { is_index_of }
import ./paging { Count }
import ./query { Query, Unwanted }
import ./report
import ./site { Site }
import ./triage { Triage }
import ./vocabulary { Percent }
import ./walk { Walk }

// Searches a folder of web pages, with an index that's small enough to download.
type Command =
  | index(site: cli.File, IndexOptions)  // build an index of the pages in a folder
  // show the pages that hold all the words
  | search(site: cli.File, index: cli.File, words: Words, SearchOptions)
  | inspect(index: cli.File, words: List<Text>)  // describe an index, or how it stores some words

type Words = List<Text> where it.size > 0

data IndexOptions {
  out: cli.File,        // where to save the index
  share: Percent = 10,  // a word on more than this percentage of pages gets its own row
}

data SearchOptions {
  without: List<Text>,  // leave out the pages that have all of these words
  size_only: Bool,  // notice changed pages by their size alone, as a copy of the site needs
  skip: Count = Count { value: 0 },  // leave out the first N matches
  limit: Limit?,  // print at most N matches
  json: Bool,  // print one line of JSON, for a script
}

type Limit = Count where it.value >= 1, "must be at least 1"

Command is cli.Cli
IndexOptions is cli.Cli { out as "-o --out INDEX", share as "--share PERCENT" }

SearchOptions is cli.Cli {
  without as "--without WORDS", skip as "--skip N", limit as "--limit N"
}

table Misuse            | message: LogLine {
  index_named_like_page | "--out can't be named like a page"
  out_is_other_file     | "--out would replace a file that isn't an index"
  no_words              | "a search needs a letter or a digit"
  no_unwanted_words     | "--without needs a letter or a digit"
}

Misuse is Shown {
  fn text(self) -> LogLine { @message }
}

type BadIndex { name: Text, refusal: index_file.Refusal }

BadIndex is Shown {
  fn text(self) -> LogLine { "{@name}: {@refusal.message}" }
}

// Saving an index is the only way that the program changes a file.
claim never uses files except [files.read, build_index]

const exit_no_match: u8 = 1
const exit_trouble: u8 = 2

fn main() -> u8 {
  command = cli.read<Command>("sitesearch") catch e { return cli.report(e) }
  run(command) catch e { io.report(exit_trouble, "sitesearch: {e}") }
}

fn run(command: Command) -> u8 {
  match command {
    :index(folder, options) => {
      // Such an index would be taken for a page.
      if file_kinds.kind_of(options.out.text()) is not none { fail Misuse.index_named_like_page }

      build_index(folder.path(), options.out.path(), options.share)
      0
    }
    :search(folder, saved, words, options) => {
      wanted = parse_query(words)
      unwanted = Unwanted.parse(options.without) else fail Misuse.no_unwanted_words
      search(folder.path(), saved, wanted, unwanted, options)
    }
    :inspect(saved, words) => {
      opened = load(saved)
      io.write_stdout(
        if words.is_empty() {
          report.overview(opened)
        } else {
          report.storage(opened, parse_query(words))
        }
      )
      0
    }
  }
}

fn build_index(folder: Path, out: Path, share: Percent) {
  claim never uses files except [files.read, io.save]
  claim io.save.calls.size <= 1
  claim before io.save(path, _, _) { may_replace(path) returned true }

  // What's saved is the whole index of the pages that were read, so a failure saves nothing.
  claim before io.save(path, contents, _) {
    path == out
      and last Walk.finish(walking, _) returned _
      and last Site.read_words(listing) returned parts
      and is_permutation(listing.pages, walking.found())
      and last corpus.build(_, _, _) returned built
      and is_index_of(
        built,
        listing.pages.map(listed => listed.file),
        corpus.site_of(parts, listing.pages.size),
        share,
      )
      and contents == index_file.file_bytes(built)
  }

  claim if succeeds { io.save returned _ }

  cores.use_huge_pages()  // The tables of words are read at random.
  if not may_replace(out) { fail Misuse.out_is_other_file }

  var walking = Walk(folder)
  walking.list_rest()
  listing = walking.finish(_ => true)
  for link in listing.links {
    io.print_error("sitesearch: skipped the link {printf.replace_control_chars(link)}")
  }

  files = listing.pages.map(listed => copy listed.file)
  contents = index_file.encode(corpus.build(files, listing.read_words(), share))
  io.save(out, contents)
  page_count = listing.pages.size.with_noun("page", "pages")
  io.write_stdout("indexed {page_count} in {contents.size.with_commas()} bytes\n")
}

// Whether the name is free, or is that of an empty file or an index. A link has to lead to an
// index, since it might lead to a page's name or to a stream.
fn may_replace(path: Path) -> Bool {
  named = io.stat_no_follow(path) else return true
  if named.kind is :file and named.size == 0 { return true }
  if io.stat(path)?.kind != :file { return false }

  var start = [u8(0); index_file.start_size]
  count = io.open(path).read_at(0, edit start)
  index_file.begins_like_index(start[..count])
}

fn parse_query(words: [Text]) -> Query { Query.parse(words.join(" ")) else fail Misuse.no_words }

fn load(file: cli.File) -> Index {
  contents = io.read(file.path())
  index_file.decode(contents) catch refusal { fail BadIndex { name: file.text(), refusal } }
}

// Returns what the index says of each page. It's read whole if it can't be skimmed.
// `telling_pieces` is all that it can be asked of the `--without`s, from `Unwanted.telling_pieces`.
fn consult(file: cli.File, wanted: Query, telling_pieces: [List<Text>]) -> Triage {
  claim never panics
  claim never uses files except [files.read]
  claim every saved: Index, contents: List<u8> {
    if succeeds
        and holds(file.path(), contents)
        and contents == index_file.file_bytes(saved)
        and index_file.is_saveable(saved) {
      result.is_of(saved, wanted.pieces.keys(), telling_pieces)
    }
  }

  claim every contents: List<u8> {
    if succeeds and holds(file.path(), contents) { index_file.is_sealed(contents) }
  }

  if take index_file.skim(file.path(), wanted.pieces, telling_pieces) is some(skimmed) {
    return skimmed
  }

  (opened, words) = (load(file), wanted.pieces.keys())
  found = Triage(opened, words, telling_pieces)
  prove every saved: Index {
    if index_file.is_same_index(opened, saved) { found.is_of(saved, words, telling_pieces) }
  } by {
    index_file.same_index_says_the_same(opened, saved, found, words, telling_pieces)
  }

  found
}

// Whether every read of the file, whole or in pieces, has agreed with `contents`.
spec fn holds(path: Path, contents: [u8]) -> Bool {
  io.holds(path.display(), contents)
    and every io.read(from, _) returned whole { from != path or whole == contents }
}

fn search(
  folder: Path,
  saved: cli.File,
  wanted: Query,
  unwanted: Unwanted,
  options: SearchOptions,
) -> u8 {
  claim before consult(_, query, pieces) {
    identical(query, wanted) and pieces == unwanted.telling_pieces()
  }

  // It reads each page that's listed and isn't ruled out, and knows which are candidates.
  claim before confirm(to_read, standings, query, values) {
    identical(query, wanted)
      and identical(values, unwanted)
      and last Walk.list_beside<Triage>(_, _) returned triaged
      and last Walk.finish(walking, _) returned _
      and is_permutation(
        to_read.pages,
        walking.found()
          .filter(listed => triaged.standing(listed.file, options.size_only) is not :ruled_out),
      )
      and standings == to_read.pages.map(listed => triaged.standing(listed.file, options.size_only))
  }

  // It reports the counts that `confirm` gave.
  claim before report.summary(reported) {
    last confirm(_, _, _, _) returned outcome and reported == outcome
  }

  // Either form of output is given the screenful that was asked for, and JSON has the whole count.
  claim before report.write_text(shown, _) {
    not options.json
      and last confirm(_, _, _, _) returned outcome
      and shown == paging.screenful(outcome.matches, options.skip.value, options.limit?.value)
  }

  claim before report.write_json(count, shown, _) {
    options.json
      and last confirm(_, _, _, _) returned outcome
      and count == outcome.matches.size
      and shown == paging.screenful(outcome.matches, options.skip.value, options.limit?.value)
  }

  claim if succeeds { report.write_text returned _ or report.write_json returned _ }

  // It only ends well once the pages are confirmed, and its exit code says whether any matched.
  claim if succeeds {
    any confirm(_, _, _, _) returned outcome {
      report.summary(outcome) returned _
        and result == if outcome.matches.is_empty() { 1 } else { 0 }
    }
  }

  var walking = Walk(folder)
  walking.widen() catch e {
    _ = load(saved)  // If the index is wrong too, that's the one to report.
    fail e
  }

  telling_pieces = unwanted.telling_pieces()
  triaged = walking.list_beside(() => consult(saved, wanted, telling_pieces))
  walking.list_rest()
  to_read =
    walking.finish(listed => triaged.standing(listed.file, options.size_only) is not :ruled_out)
  standings = to_read.pages.map(listed => triaged.standing(listed.file, options.size_only))
  outcome = confirm(to_read, standings, wanted, unwanted)
  shown = paging.screenful(outcome.matches, options.skip.value, options.limit?.value)
  io.with_stdout(add => {
    if options.json {
      report.write_json(outcome.matches.size, shown, add)
    } else {
      report.write_text(shown, add)
    }
  })

  io.print_error(report.summary(outcome))
  if outcome.matches.is_empty() { exit_no_match } else { 0 }
}
