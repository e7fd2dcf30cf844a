import ./helpers { hamlet }

test "a count is saved in this form" {
  (aid, text) = each((Aid.hints(3), `{"hints":3}`), (Aid.uncounted, `"uncounted"`))
  expect json.encode(SavedTown { town: hamlet(1), ranges: [], was_won: false, aid })
    == `{"town":{"level":"hamlet","number":1},"ranges":[],"was_won":false,"aid":` + text + "}"
}
