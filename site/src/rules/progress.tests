import ./helpers { hamlet }

test "a count is saved in this form" {
  (aid, text) = each((Aid.hints(3), `{"hints":3}`), (Aid.uncounted, `"uncounted"`))
  expect json.encode(SavedTown { town: hamlet(1), ranges: [], was_won: false, aid })
    == `{"town":{"level":"hamlet","number":1},"ranges":[],"was_won":false,"aid":` + text + "}"
}

test "a receipt is saved as a pair" {
  (save, text) = (
    Progress { receipts: [Receipt { sender: 7, sent_ms: 50 }] },
    `{"visits":[],"receipts":[[7,50]]}`,
  )
  expect json.encode(save) == text and json.try_decode<Progress>(text) == save
}
