type RowIndex = Int where 0 <= it < 3
type PieceIndex = Int where 0 <= it < 130

test "a table agrees with a plain set" (edits: List<(Bool, RowIndex, PieceIndex)>) {
  var rows = PieceTable.new(3, 130), model = Set<(Int, Int)>()
  for (is_added, row, piece) in edits {
    if is_added {
      rows.add(row, piece)
      model.add((row, piece))
    } else {
      rows.remove(row, piece)
      _ = model.swap_remove((row, piece))
    }

    expect rows.has(row, piece) == is_added
  }

  var found = Set<(Int, Int)>()
  for row in 0..3 {
    for index in 0..rows.width {
      each_piece(index, rows.word(row, index), piece => { found.add((row, piece)) })
    }
  }

  expect found == model
}
