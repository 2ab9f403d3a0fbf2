import ./helpers { cleared, ledger_of, ranch }

fn last_answers(rows: [(Int, Str, Str, Int)]) -> List<Text> {
  tracer = Tracer(ledger_of([cleared("X", 5), ranch("A", 0), ranch("B", 9)], rows))
  last = rows.size - 1
  load_reasons(tracer, last, tracer.find(:load(last))).map(reason => reason.answer)
}

test "only a certain link is put as a fact" {
  expect verdict(Bounds(0, 0, 9)) == "The records link none of these 9 head to cleared land."
  expect verdict(Bounds(0, 9, 9))
    == "Up to 9 of these 9 head could have grazed on cleared land, but perhaps none did."
  expect verdict(Bounds(2, 2, 9)) == "Exactly 2 of these 9 head grazed on cleared land."
  expect verdict(Bounds(1, 4, 9))
    == "At least 1 of these 9 head grazed on cleared land, and up to 4 could have."
}

test "leaving on the clearing day is explained as a doubt" {
  expect last_answers([(5, "X", "A", 3)]) == [
    "X was cleared on 5 Jan 2025. They left the same day, and the records don't say which came first.",
    "All 3 could have stayed off cleared land: for example, 3 raised at X (whose herd size is unknown).",
    "That many could have come from cleared land in time: for example, 3 from X.",
  ]
}

test "a ranch with no other cattle is explained" {
  expect last_answers([(6, "X", "A", 3), (7, "A", "B", 2)])[0]
    == "No cattle that had stayed off cleared land were there to be shipped."
}

test "bounds that a round trip has widened say so" {
  expect last_answers([(6, "X", "B", 1), (7, "B", "A", 5), (7, "A", "B", 5)]) == [round_trip]
}

expect listed(["a", "b", "c", "d"]) == "a, b, c and d"
expect listed(["a", "b", "c", "d", "e"]) == "a, b, c and the rest elsewhere"
