// Reads the pages that the index couldn't rule out, on all cores, and puts together what they
// found.
import io
import ./query { Outcome, Query, Reading, Unwanted }
import ./ranking { Match }
import ./scanner { Scanner }
import ./sieve { Sieve }
import ./site { Site }
import ./tally { Tally }
import ./triage { Standing }
import ./window { Viewer, Window }

// What came of reading the page that has this number.
data Verdict { number: Size, found: Match? }

// Both are shown each window. The tally knows nothing of the unwanted words, so those can't change
// a match's class, score or snippet.
type Viewers { tally: Tally, sieve: Sieve }

Viewers is Viewer {
  fn reset(edit self) {
    @tally.reset()
    @sieve.reset()
  }

  fn add(edit self, part: Window) {
    claim Tally.add(part: part) returned _ and Sieve.add(part: part) returned _

    @tally.add(part)
    @sieve.add(part)
  }
}

spec fn Viewers.is_fresh(self) -> Bool { @tally.is_fresh() and @sieve.is_fresh() }

// One core's share of the work.
type Checker { viewers: Viewers, verdicts: List<Verdict> = [] }
  // Each page starts from nothing.
  claim @viewers.is_fresh()

spec fn is_outcome_of(outcome: Outcome, verdicts: [Verdict], standings: [Standing]) -> Bool {
  opaque

  is_permutation(verdicts.map(verdict => Int(verdict.number)), range_list(0, standings.size))
    and outcome.candidates == standings.count(standing => standing is :candidate)
    and outcome.changed_pages == standings.size - outcome.candidates
    and outcome.false_candidates == verdicts.count(
      verdict => standings.get(verdict.number) == :candidate and verdict.found is none
    )
    and is_permutation(outcome.matches, verdicts.filter_map(verdict => verdict.found))
    and ranking.is_best_first(outcome.matches)
}

// Reads each of the pages, which has the standing at its own position.
pub fn confirm(to_read: Site, standings: [Standing], wanted: Query, unwanted: Unwanted) -> Outcome {
  claim before Tally.new(query) { identical(query, wanted) }
  claim before Sieve.new(values) { identical(values, unwanted) }

  // The outcome is that of all the cores' verdicts.
  claim if succeeds {
    any Site.share_out<Checker>(_, _, _) returned checkers {
      is_outcome_of(result, checkers.flat_map(checker => checker.verdicts), standings)
    }
  }

  checkers = to_read.share_out(
    () => Checker { viewers: Viewers { tally: Tally(wanted), sieve: Sieve(unwanted) } },
    (edit checker, edit reader, number) => checker.check(to_read, number, edit reader),
  )

  var verdicts = List<Verdict>()
  spec all = checkers
  for done, checker in take checkers {
    invariant verdicts == all[..done].flat_map(other => other.verdicts)

    verdicts.append(take checker.verdicts)
  }

  outcome_of(verdicts, standings)
}

fn Checker.check(edit self, to_read: Site, number: Size, edit reader: Scanner) fails io.Error {
  // The verdict is on this page, and is shown under its name and ranked by its size.
  claim before Site.show<Viewers>(_, listed, _, viewers) {
    to_read.pages.get(number) == listed and viewers.is_fresh()
  }

  claim before Tally.finish(_, file, title) {
    last Site.show<Viewers>(_, listed, _, _) returned shown
      and file == listed.file
      and title == shown
  }

  claim before Sieve.finish(_, title) {
    last Site.show<Viewers>(_, _, _, _) returned shown and title == shown
  }

  // A page that the sieve leaves out is no match, and any other is just as the tally found it.
  claim if succeeds {
    any Tally.finish(_, _, _) returned found {
      any Sieve.finish(_, _) returned is_left_out {
        @verdicts
          == old @verdicts + [Verdict { number, found: if is_left_out { none } else { found } }]
      }
    }
  }

  listed = to_read.pages[number]
  title = to_read.show(listed, edit reader, edit @viewers) catch e {
    @viewers.reset()
    fail e
  }

  found = @viewers.tally.finish(listed.file, title)
  is_left_out = @viewers.sieve.finish(title)
  @verdicts.push(Verdict { number, found: if is_left_out { none } else { found } })
}

// The verdicts can be in any order, but there has to be one for each page.
fn outcome_of(take verdicts: List<Verdict>, standings: [Standing]) -> Outcome {
  claim is_outcome_of(result, old verdicts, standings)

  verdicts.sort_by_int(verdict => verdict.number)
  if verdicts.map(verdict => verdict.number)
      != List.filled_by(standings.size, number => Size(number)) {
    panic("each page was read by one core")
  }

  spec in_order = verdicts
  prove in_order.map(verdict => Int(verdict.number)) == range_list(0, standings.size)
  var readings = List<Reading>()
  for number, verdict in take verdicts {
    invariant readings.size == number
    invariant every at, reading in readings {
      reading.is_candidate == (standings[at] is :candidate) and reading.found == in_order[at].found
    }

    readings.push(Reading {
      is_candidate: standings[number] is :candidate,
      found: take verdict.found,
    })
  }

  prove readings.filter_map(reading => reading.found)
    == in_order.filter_map(verdict => verdict.found)
  prove readings.count(reading => reading.is_candidate and reading.found is none) == in_order.count(
    verdict => standings.get(verdict.number) == :candidate and verdict.found is none
  )
  proof order_keeps_matches(in_order, old verdicts)
  Outcome.of(readings)
}

proof fn order_keeps_matches(a: [Verdict], b: [Verdict]) {
  require is_permutation(a, b)
  claim is_permutation(
    a.filter_map(verdict => verdict.found),
    b.filter_map(verdict => verdict.found),
  )

  prove every found: Match {
    a.filter_map(verdict => verdict.found).count_of(found)
      == b.filter_map(verdict => verdict.found).count_of(found)
  } by {
    matches_are_counted(a, found)
  }
}

proof fn matches_are_counted(verdicts: [Verdict], found: Match) {
  claim verdicts.filter_map(verdict => verdict.found).count_of(found)
    == verdicts.count(verdict => verdict.found == found)
}
