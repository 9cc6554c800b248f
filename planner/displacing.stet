// Takes a busy sender's turn from a receiver who can be served just as well by someone else. That's
// an augmenting path, as in a maximum matching.

part of attempt

// The most transfers that are moved to make room for one more. It keeps the recursion shallow.
const longest_chain = 50

// Tries each of these senders in turn. If it returns false, the round's transfers are as they were.
inline fn Attempt.serve_by_displacing(edit self, request: Request, senders: [u32]) -> Bool {
  if not @style.displaces or request.depth >= longest_chain { return false }
  var rest = senders
  while @round.find_displaceable(rest) is some(at) {
    @budget.spend(at + 1)
    if @displace_at(rest[at], request) { return true }
    rest = rest[at + 1..]
  }

  @budget.spend(rest.size)
  false
}

// Has this sender serve a request, in place of one of its transfers.
fn Attempt.displace_at(edit self, sender: Int, request: Request) -> Bool {
  @count_lane_steps(sender, request.party)
  if not @round.takes_full_lanes(sender, request.party) { return false }
  piece = @best_from(sender, request) else return false
  @take_a_slot(Transfer { from: sender, to: request.party, piece }, request)
}

// The best piece for a request, of those that this sender holds. Most requests never get this far,
// and marking it `inline` would slow them all.
fn Attempt.best_from(edit self, sender: Int, request: Request) -> Int? {
  @list_requested(request)
  @choices.narrow_supplied(index => @progress.held.word(sender, index))
  if request.pass is some(pass) {
    @budget.spend(@choices.word_count() * @network.groups.lane_steps(sender, request.party))
    @choices.narrow_supplied(index => @stocks.pieces_between(pass, sender, request.party, index))
  }

  @best_requested(request)?.piece
}

// Tries a transfer in each of its sender's slots. If none will do, the sender stays locked.
inline fn Attempt.take_a_slot(edit self, wanted: Transfer, request: Request) -> Bool {
  @round.lock(wanted.from)
  for slot in 0..@round.sent[wanted.from].size {
    if not @may_redirect(@round.sent[wanted.from][slot], wanted.to) {
      @budget.spend(1)
    } else if @displace(slot, wanted, request) {
      @round.unlock(wanted.from)
      return true
    }
  }

  false
}

inline fn Attempt.may_redirect(edit self, transfer: Transfer, to: Int) -> Bool {
  if transfer.to == to or @round.is_fixed[transfer.to] { return false }
  @count_lane_steps(transfer.from, to)
  @round.could_redirect(transfer, to)
}

// Puts a transfer in a slot, and serves the receiver who had that. If it can't, it undoes the swap.
fn Attempt.displace(edit self, slot: Int, wanted: Transfer, request: Request) -> Bool {
  displaced = @swap_transfer(slot, wanted)

  // allow(may-not-terminate): each level adds to `depth`, which stops at `longest_chain`.
  // Any piece will do if it's as urgent, but a groups' pass keeps to its own pieces.
  if @serve(Request {
    party: displaced.to,
    scope: if request.pass is none { :either } else { request.scope },
    pass: request.pass,
    least_urgency: @routes.urgency(displaced.to, displaced.piece),
    depth: request.depth + 1,
  }) {
    return true
  }

  _ = @swap_transfer(slot, displaced)
  @round.fix(displaced.to)
  false
}

// Books a transfer in one of its sender's slots, and cancels and returns the one that was there.
fn Attempt.swap_transfer(edit self, slot: Int, transfer: Transfer) -> Transfer {
  displaced = @round.swap_in(slot, transfer)
  @cancel(displaced)
  @book(transfer)
  displaced
}
