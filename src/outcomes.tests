import ./samples { match_with }

test "verdicts that come in any order go with their own pages' standings" {
  (first, second) = (match_with("a"), match_with("b"))
  verdicts = [
    Verdict { number: 3, found: second },
    Verdict { number: 0, found: none },
    Verdict { number: 2, found: first },
    Verdict { number: 1, found: none },
  ]

  expect Outcome.of(verdicts, [:changed, :candidate, :changed, :candidate])
    == Outcome { matches: [first, second], candidates: 2, false_candidates: 1, changed_pages: 2 }
}

test "only a candidate can be a false one, and the best match comes first" {
  weak = match_with("a")
  strong = Match { ..weak, name: "b", fewest_hits: 2 }
  tied = Match { ..weak, name: "c" }
  verdicts = [
    Verdict { number: 0, found: weak },
    Verdict { number: 1, found: none },
    Verdict { number: 2, found: none },
    Verdict { number: 3, found: strong },
    Verdict { number: 4, found: tied },
  ]

  outcome = Outcome.of(verdicts, [:candidate, :candidate, :changed, :changed, :candidate])
  expect outcome == Outcome {
    matches: [strong, weak, tied],
    candidates: 3,
    false_candidates: 1,
    changed_pages: 2,
  }
}
