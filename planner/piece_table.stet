// Sets of pieces, kept as rows of bits so that rows combine 64 pieces at a time. Each table says
// what its rows are for, such as parties, groups or lanes.

pub type PieceTable { pub readonly width: Size, words: List<u64> }

pub fn PieceTable.new(row_count: Size, piece_count: Size) -> PieceTable {
  width = piece_count.ceil_div(64)
  PieceTable { width, words: List.filled(row_count * width, u64(0)) }
}

pub inline fn PieceTable.row(self, row: Int) -> [u64] { @words[row * @width..][..@width] }

// Pieces `64 * index` and up, with the lowest in the lowest bit.
pub inline fn PieceTable.word(self, row: Int, index: Int) -> u64 { @words[row * @width + index] }

pub inline fn PieceTable.has(self, row: Int, piece: Int) -> Bool {
  (@word(row, piece >> 6) & bit(piece)) != 0
}

pub inline fn PieceTable.add(edit self, row: Int, piece: Int) {
  @words[row * @width + (piece >> 6)] |= bit(piece)
}

pub inline fn PieceTable.remove(edit self, row: Int, piece: Int) {
  @words[row * @width + (piece >> 6)] &= ~bit(piece)
}

pub inline fn PieceTable.set(edit self, row: Int, piece: Int, is_in: Bool) {
  if is_in { @add(row, piece) } else { @remove(row, piece) }
}

// Visits the pieces of a row's word at `index`.
pub inline fn each_piece(index: Int, word: u64, visit: fn(Int)) {
  var rest = word
  while rest != 0 {
    visit(index * 64 + rest.trailing_zeros())
    rest &= rest - 1
  }
}

// A piece's place in its word.
pub inline fn bit(piece: Int) -> u64 { u64(1) << (piece & 63) }
