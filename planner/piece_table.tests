type PartyIndex = Int where 0 <= it < 3
type PieceIndex = Int where 0 <= it < 130

test "a table agrees with a plain set" (edits: List<(Bool, PartyIndex, PieceIndex)>) {
  var rows = PieceTable.new(3, 130), model = Set<(Int, Int)>()
  for (is_added, party, piece) in edits {
    if is_added {
      rows.add(party, piece)
      model.add((party, piece))
    } else {
      rows.remove(party, piece)
      _ = model.swap_remove((party, piece))
    }

    expect rows.has(party, piece) == is_added
  }

  var found = Set<(Int, Int)>()
  for party in 0..3 {
    for index in 0..rows.width {
      each_piece(index, rows.word(party, index), piece => { found.add((party, piece)) })
    }
  }

  expect found == model
}
