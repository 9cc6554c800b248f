// Plans who passes which piece to whom in each round, so that everyone soon has what they need.
//
// A party is known by its index in the problem's list, and a piece by any number that you choose.

pub module

// How many transfers a party can take part in during one round. Each transfer carries one piece.
// `total` counts those sent and those received together, so 1 suits a person with a telephone.
pub data Limits { sends: Size = 1, receives: Size = 1, total: Size? = none }

// The pieces that a party starts with, and those that it should end up with. It may be asked to
// pass on others too.
pub data Party { holds: List<Int> = [], needs: List<Int> = [], limits: Limits = Limits {} }

// Joins two parties. Pieces can go both ways, unless it's one-way.
pub data Link { from: Int, to: Int, is_one_way: Bool = false }

pub data Problem { parties: List<Party>, links: List<Link> }

pub data Transfer { from: Int, to: Int, piece: Int }

pub data Need { party: Int, piece: Int }

// The link at this index in the problem's list names a party that isn't there.
pub data UnknownParty { link: Int, party: Int }

UnknownParty is Shown {
  fn text(self) -> Text { "link {@link} names party {@party}, which doesn't exist" }
}
