// Reads the pages that the index couldn't rule out, on all cores, and puts together what they
// found.
import io
import ./query { Outcome, Query, Reading }
import ./ranking { Match }
import ./scanner { Scanner }
import ./site { Site }
import ./tally { Tally }
import ./triage { Standing }

// What came of reading the page that has this number.
data Verdict { number: Size, found: Match? }

// One core's share of the work.
type Checker { tally: Tally, verdicts: List<Verdict> = [] }
  // Each page starts from nothing.
  claim @tally.is_fresh()

spec fn is_outcome_of(outcome: Outcome, verdicts: [Verdict], standings: [Standing]) -> Bool {
  opaque

  is_permutation(verdicts.map(verdict => Int(verdict.number)), range_list(0, standings.size))
    and outcome.candidates == standings.count(standing => standing is :candidate)
    and outcome.changed_pages == standings.size - outcome.candidates
    and outcome.false_candidates == verdicts.count(
      verdict => standings.get(verdict.number) == :candidate and verdict.found is none
    )
    and is_permutation(outcome.matches, verdicts.filter_map(verdict => verdict.found))
    and ranking.is_best_first(outcome.matches)
}

// Reads each of the pages, which has the standing at its own position.
pub fn confirm(to_read: Site, standings: [Standing], wanted: Query) -> Outcome {
  claim before Tally.new(query) { identical(query, wanted) }

  // The outcome is that of all the cores' verdicts.
  claim if succeeds {
    any Site.share_out<Checker>(_, _, _) returned checkers {
      is_outcome_of(result, checkers.flat_map(checker => checker.verdicts), standings)
    }
  }

  checkers = to_read.share_out(
    () => Checker { tally: Tally(wanted) },
    (edit checker, edit reader, number) => checker.check(to_read, number, edit reader),
  )

  var verdicts = List<Verdict>()
  spec all = checkers
  for done, checker in take checkers {
    invariant verdicts == all[..done].flat_map(other => other.verdicts)

    verdicts.append(take checker.verdicts)
  }

  outcome_of(verdicts, standings)
}

fn Checker.check(edit self, to_read: Site, number: Size, edit reader: Scanner) fails io.Error {
  // The verdict is on this page, and is shown under its name and ranked by its size.
  claim before Site.show<Tally>(_, listed, _, tally) {
    to_read.pages.get(number) == listed and tally.is_fresh()
  }

  claim before Tally.finish(_, file, title) {
    last Site.show<Tally>(_, listed, _, _) returned shown and file == listed.file and title == shown
  }

  claim if succeeds {
    any Tally.finish(_, _, _) returned found {
      @verdicts == old @verdicts + [Verdict { number, found }]
    }
  }

  listed = to_read.pages[number]
  title = to_read.show(listed, edit reader, edit @tally) catch e {
    @tally.reset()
    fail e
  }

  @verdicts.push(Verdict { number, found: @tally.finish(listed.file, title) })
}

// The verdicts can be in any order, but there has to be one for each page.
fn outcome_of(take verdicts: List<Verdict>, standings: [Standing]) -> Outcome {
  claim is_outcome_of(result, old verdicts, standings)

  verdicts.sort_by_int(verdict => verdict.number)
  if verdicts.map(verdict => verdict.number)
      != List.filled_by(standings.size, number => Size(number)) {
    panic("each page was read by one core")
  }

  spec in_order = verdicts
  prove in_order.map(verdict => Int(verdict.number)) == range_list(0, standings.size)
  var readings = List<Reading>()
  for number, verdict in take verdicts {
    invariant readings.size == number
    invariant every at, reading in readings {
      reading.is_candidate == (standings[at] is :candidate) and reading.found == in_order[at].found
    }

    readings.push(Reading {
      is_candidate: standings[number] is :candidate,
      found: take verdict.found,
    })
  }

  prove readings.filter_map(reading => reading.found)
    == in_order.filter_map(verdict => verdict.found)
  prove readings.count(reading => reading.is_candidate and reading.found is none) == in_order.count(
    verdict => standings.get(verdict.number) == :candidate and verdict.found is none
  )
  proof order_keeps_matches(in_order, old verdicts)
  Outcome.of(readings)
}

proof fn order_keeps_matches(a: [Verdict], b: [Verdict]) {
  require is_permutation(a, b)
  claim is_permutation(
    a.filter_map(verdict => verdict.found),
    b.filter_map(verdict => verdict.found),
  )

  prove every found: Match {
    a.filter_map(verdict => verdict.found).count_of(found)
      == b.filter_map(verdict => verdict.found).count_of(found)
  } by {
    matches_are_counted(a, found)
  }
}

proof fn matches_are_counted(verdicts: [Verdict], found: Match) {
  claim verdicts.filter_map(verdict => verdict.found).count_of(found)
    == verdicts.count(verdict => verdict.found == found)
}
