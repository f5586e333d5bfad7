// Reads the pages that the index couldn't rule out, on all cores, and puts together what they
// found.
import io
import ./outcomes { Outcome, Verdict, is_outcome_of }
import ./query { Query, Unwanted }
import ./scanner { Scanner }
import ./sieve { Sieve }
import ./site { Site }
import ./tally { Tally }
import ./triage { Standing }
import ./window { Viewer, Window }

// Both are shown each window. The tally knows nothing of the unwanted words, so those can't change
// a match's class, score or snippet.
type Viewers { tally: Tally, sieve: Sieve }

Viewers is Viewer {
  fn reset(edit self) {
    @tally.reset()
    @sieve.reset()
  }

  fn add(edit self, part: Window) {
    claim Tally.add(part: part) returned _ and Sieve.add(part: part) returned _

    @tally.add(part)
    @sieve.add(part)
  }
}

spec fn Viewers.is_fresh(self) -> Bool { @tally.is_fresh() and @sieve.is_fresh() }

// One core's share of the work.
type Checker { viewers: Viewers, verdicts: List<Verdict> = [] }
  // Each page starts from nothing.
  claim @viewers.is_fresh()

// Reads each of the pages, which has the standing at its own position.
pub fn confirm(to_read: Site, standings: [Standing], wanted: Query, unwanted: Unwanted) -> Outcome {
  claim before Tally.new(query) { identical(query, wanted) }
  claim before Sieve.new(values) { identical(values, unwanted) }

  // The outcome is that of all the cores' verdicts.
  claim if succeeds {
    any Site.share_out<Checker>(_, _, _) returned checkers {
      is_outcome_of(result, checkers.flat_map(checker => checker.verdicts), standings)
    }
  }

  checkers = to_read.share_out(
    () => Checker { viewers: Viewers { tally: Tally(wanted), sieve: Sieve(unwanted) } },
    (edit checker, edit reader, number) => checker.check(to_read, number, edit reader),
  )

  var verdicts = List<Verdict>()
  spec all = checkers
  for done, checker in take checkers {
    invariant verdicts == all[..done].flat_map(other => other.verdicts)

    verdicts.append(take checker.verdicts)
  }

  Outcome.of(verdicts, standings)
}

fn Checker.check(edit self, to_read: Site, number: Size, edit reader: Scanner) fails io.Error {
  // The verdict is on this page, and is shown under its name and ranked by its size.
  claim before Site.show<Viewers>(_, listed, _, viewers) {
    to_read.pages.get(number) == listed and viewers.is_fresh()
  }

  claim before Tally.finish(_, file, title) {
    last Site.show<Viewers>(_, listed, _, _) returned shown
      and file == listed.file
      and title == shown
  }

  claim before Sieve.finish(_, title) {
    last Site.show<Viewers>(_, _, _, _) returned shown and title == shown
  }

  // A page that the sieve leaves out is no match, and any other is just as the tally found it.
  claim if succeeds {
    any Tally.finish(_, _, _) returned found {
      any Sieve.finish(_, _) returned is_left_out {
        @verdicts
          == old @verdicts + [Verdict { number, found: if is_left_out { none } else { found } }]
      }
    }
  }

  listed = to_read.pages[number]
  title = to_read.show(listed, edit reader, edit @viewers) catch e {
    @viewers.reset()
    fail e
  }

  found = @viewers.tally.finish(listed.file, title)
  is_left_out = @viewers.sieve.finish(title)
  @verdicts.push(Verdict { number, found: if is_left_out { none } else { found } })
}
