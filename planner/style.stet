// What an attempt favors. Each number weighs something that's measured in rounds.
pub data Style {
  // Pieces that have a long way still to go.
  distance: F64 = 1.0,
  // Pieces whose copies have to double many more times.
  rarity: F64 = 1.0,
  // Parties that have a lot still to receive.
  backlog: F64 = 1.0,
  // Parties that can pass a lot on.
  strength: F64 = 1.0,
  // Chance, which also settles ties.
  noise: F64 = 0.001,
  // A helper is a party that's on none of a piece's routes. Usually it only gets the piece if
  // there's room to spare, but with this it competes with the others.
  recruits_helpers: Bool = false,
  merges_routes: Bool = false,
  // Whether receivers move to other senders to make room. The fullest round isn't always the best.
  displaces: Bool = true,
  // Pieces that are rare in the receiver's groups, or that few groups have.
  group_rarity: F64 = 1.0,
  // Whether the pieces that have to cross a group's edge do so before the others take their
  // senders.
  crosses_first: Bool = true,
  // Whether a group gets a second copy of a piece before its first is sent out again and again.
  keeps_a_copy: Bool = true,
  // Whether a relay passes pieces on before it takes more. relaying.stet says what a relay is.
  passes_on_first: Bool = true,
}
