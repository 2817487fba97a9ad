fn draft_of(sizes: [(Str, Str)]) -> Draft {
  var draft = Draft {}
  draft.replace_rows(sizes.map(((length, width)) => Row { id: 0, length, width }))
  draft
}

test "a blank row is skipped, and the letters close up" {
  draft = draft_of([("900", "600"), ("", " "), (" 1200 ", "50")])
  expect draft.job()?.pieces.map(piece => (piece.name, piece.length, piece.width))
    == [("Piece A", 900, 600), ("Piece B", 1200, 50)]
  expect [0, 1, 2].map(index => draft.letter_at(index)) == ["A", none, "B"]
}

test "a size that can't be read holds up the whole job" {
  text = each("", "49", "5001", "-600", "2.4", "2,400", "60cm", "99999999999999999999")
  draft = draft_of([("900", "600"), ("900", text)])
  expect draft.job() is none and draft.rows[1].problem() is not none
}

test "there's no job just when some row says why" (rows: List<Row>) {
  var draft = Draft {}
  draft.replace_rows(rows)
  expect (draft.job() is none) == draft.rows.any(row => row.problem() is not none)
}

test "whatever ids were saved, every row is kept, and no two share an id" (
  ids: List<i8>,
  next_id: Int,
) {
  rows = ids[..min(ids.size, most_rows - 1)].map(id => Row { id, length: "{id}" })
  var draft = read_draft(json.encode(Draft { rows, next_id })) else panic("the rows can be read")
  expect read_draft(json.encode(draft)) == draft
  draft.insert(rows.size, Row { id: 0 })
  expect draft.rows[..rows.size].map(row => row.length) == rows.map(row => row.length)
  expect Set.of(draft.rows.map(row => row.id)).size == rows.size + 1
}

test "removing a nameless row counts as a removal, though it renames the next" {
  job = draft_of([("900", "600"), ("1200", "50")]).job() else panic("both rows have their sizes")
  expect draft_of([("1200", "50")]).mismatch_with(job) == :piece_removed
  expect draft_of([]).mismatch_with(job) == :piece_removed
}
