test "verdicts that come in any order go with their own pages' standings" {
  (first, second) = (Match { text: "a", hit_count: 1 }, Match { text: "b", hit_count: 1 })
  verdicts = [
    Verdict { number: 3, found: second },
    Verdict { number: 0, found: none },
    Verdict { number: 2, found: first },
    Verdict { number: 1, found: none },
  ]

  expect outcome_of(verdicts, [:changed, :candidate, :changed, :candidate])
    == Outcome { matches: [first, second], candidates: 2, false_candidates: 1, changed_pages: 2 }
}
