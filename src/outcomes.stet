// What came of a search: its matches, best first, and its counts.
import ./ranking { Match }
import ./triage { Standing }

// What came of reading the page that has this number.
pub data Verdict { number: Size, found: Match? }

pub data Outcome {
  matches: List<Match>,
  candidates: Size,
  false_candidates: Size,
  changed_pages: Size,
}

// The counts are exact, and what's shown is what was confirmed, with nothing dropped or added.
pub spec fn is_outcome_of(outcome: Outcome, verdicts: [Verdict], standings: [Standing]) -> Bool {
  opaque

  is_permutation(verdicts.map(verdict => Int(verdict.number)), range_list(0, standings.size))
    and outcome.candidates == standings.count(standing => standing is :candidate)
    and outcome.changed_pages == standings.size - outcome.candidates
    and outcome.false_candidates == verdicts.count(
      verdict => standings.get(verdict.number) == :candidate and verdict.found is none
    )
    and is_permutation(outcome.matches, verdicts.filter_map(verdict => verdict.found))
    and ranking.is_best_first(outcome.matches)
}

// Each page that was read is a candidate or has changed since the build, as the standing at its
// number says. The verdicts can be in any order, but there has to be one for each page.
pub fn Outcome.of(take verdicts: List<Verdict>, standings: [Standing]) -> Outcome {
  claim is_outcome_of(result, old verdicts, standings)

  verdicts.sort_by_int(verdict => verdict.number)
  if verdicts.map(verdict => verdict.number)
      != List.filled_by(standings.size, number => Size(number)) {
    panic("each page was read by one core")
  }

  prove verdicts.map(verdict => Int(verdict.number)) == range_list(0, standings.size)
  proof order_keeps_matches(verdicts, old verdicts)
  candidates = standings.count(standing => standing is :candidate)
  false_candidates =
    verdicts.count(verdict => standings[verdict.number] is :candidate and verdict.found is none)

  var matches = List<Match>()
  spec in_order = verdicts
  for done, verdict in take verdicts {
    invariant matches == in_order[..done].filter_map(earlier => earlier.found)

    if take verdict.found is some(found) { matches.push(found) }
  }

  ranking.sort(edit matches)
  Outcome { matches, candidates, false_candidates, changed_pages: standings.size - candidates }
}

proof fn order_keeps_matches(a: [Verdict], b: [Verdict]) {
  require is_permutation(a, b)
  claim is_permutation(
    a.filter_map(verdict => verdict.found),
    b.filter_map(verdict => verdict.found),
  )

  prove every found: Match {
    a.filter_map(verdict => verdict.found).count_of(found)
      == b.filter_map(verdict => verdict.found).count_of(found)
  } by {
    matches_are_counted(a, found)
  }
}

proof fn matches_are_counted(verdicts: [Verdict], found: Match) {
  claim verdicts.filter_map(verdict => verdict.found).count_of(found)
    == verdicts.count(verdict => verdict.found == found)
}
