// Plans who passes which piece to whom in each round, so that everyone soon has what they need.
//
// A party is known by its index in the problem's list, and a piece by any number that you choose.

pub module

import ./planner/bounds
import ./planner/checks
import ./planner/classify
import ./planner/crossings
import ./planner/detours
import ./planner/network { Network }
import ./planner/rules
import ./planner/search { search }
import ./planner/timing
import ./planner/traffic
import ./planner/translation
import ./planner/trees

// How many transfers a party or a group can handle in one round. Each transfer carries one piece.
// `total` counts those sent and those received together, so 1 suits a person with a telephone.
pub data Limits { sends: Size = 1, receives: Size = 1, total: Size? = none }

// The pieces that a party starts with, and those that it should end up with. It may be asked to
// pass on others too.
pub data Party { holds: List<Int> = [], needs: List<Int> = [], limits: Limits = Limits {} }

// Joins two parties. Pieces can go both ways, unless it's one-way.
pub data Link { from: Int, to: Int, is_one_way: Bool = false }

// Parties that share an uplink, such as a rack or a site. The group sends each transfer from a
// member to a non-member, and receives each one the other way. Groups may nest or overlap.
pub data Group { members: List<Int>, limits: Limits = Limits {} }

pub data Problem { parties: List<Party>, links: List<Link>, groups: List<Group> = [] }

// How hard to search. The first schedule is always finished, whatever these say. Then the search
// retries for a shorter one until it reaches the lower bound or either limit.
pub data Options {
  retries: Size = 1_000,
  // No retry starts once this much work has been done, and one is given up once the retries alone
  // have done this much. The default is roughly a second's worth.
  steps: Size = 100_000_000,
  // Another seed makes other choices where there's a tie.
  seed: Int = 0,
}

pub data Transfer { from: Int, to: Int, piece: Int }

pub data Need { party: Int, piece: Int }

pub data Plan {
  // `rounds[0]` is the first round. None is empty, and each is in order of sender, receiver and
  // piece.
  rounds: List<List<Transfer>>,
  // The needs that no schedule could meet, in order of party and piece.
  unreachable: List<Need>,
  // No schedule meets the other needs in fewer rounds than this.
  lower_bound: Int,
}

// Whether the plan is known to take the fewest rounds. If not, it still may.
pub fn Plan.is_optimal(self) -> Bool { @rounds.size == @lower_bound }

// The link or the group at this index in the problem's list names a party that isn't there. If it's
// a group, `link` is -1.
pub data UnknownParty { link: Int, party: Int, group: Int? = none }

UnknownParty is Shown {
  fn text(self) -> Text {
    culprit = if @group is some(group) { "group {group}" } else { "link {@link}" }
    "{culprit} names party {@party}, which doesn't exist"
  }
}

// Plans the transfers that meet every need that can be met. The same input gives the same plan.
pub fn plan(problem: Problem, options: Options = Options {}) -> Plan fails UnknownParty {
  claim fails
    == ((any link in problem.links {
      not (0 <= link.from < problem.parties.size and 0 <= link.to < problem.parties.size)
    })
      or any group in problem.groups {
        any member in group.members { not 0 <= member < problem.parties.size }
      })

  claim if succeeds {
    rules.follows_links(problem, result.rounds)
      and rules.keeps_limits(problem, result.rounds)
      and rules.sends_in_turn(problem, result.rounds)
      and rules.never_repeats(problem, result.rounds)
      and rules.meets_or_names_needs(problem, result.rounds, result.unreachable)
      and rules.names_only_hopeless_needs(problem, result.unreachable)
      and rules.wastes_nothing(problem, result.rounds)
      and rules.goes_straight(problem, result.rounds)
      and rules.is_tidy(result.rounds, result.unreachable)
  }

  claim if succeeds {
    rules.is_lower_bound(problem, result.unreachable, result.lower_bound)
      and result.lower_bound <= result.rounds.size
  }

  // A group that's meant to be sealed never leaks a piece.
  claim if succeeds {
    every group in problem.groups {
      if group.limits.sends == 0 or group.limits.total == 0 {
        result.rounds.all(
          round => round.all(each => group.members.has(each.to) or not group.members.has(each.from))
        )
      }
    }
  }

  // A caller is never told that a plan is optimal if a shorter one would do.
  claim if succeeds and result.is_optimal() {
    rules.is_lower_bound(problem, result.unreachable, result.rounds.size)
  }

  claim if succeeds and rules.is_one_piece_on_a_forest(problem) and rules.has_wide_groups(problem) {
    result.is_optimal()
  }

  network = Network.of(problem)
  (found, lower_bound) = schedule(network, options)
  proof if timing.takes_at_least(network, lower_bound) {
    translation.keeps_bound(problem, network, lower_bound)
  } else {
    crossings.keeps_bound(problem, network, lower_bound)
  }

  rounds = found.map(round => for_caller(network, round))
  if checks.find_fault(problem, rounds, network.unreachable) is some(fault) {
    panic("the planner made a schedule that breaks a rule: {fault}")
  }

  if rounds.size != lower_bound and not classify.may_be_searched(problem) {
    panic("the planner didn't solve one piece on a tree exactly")
  }

  Plan { rounds, unreachable: network.unreachable, lower_bound }
}

// Returns the rounds, and a lower bound on how many there have to be.
fn schedule(network: Network, options: Options) -> (List<List<Transfer>>, Int) {
  claim timing.takes_at_least(network, result.1)
    or crossings.uplinks_take_at_least(network, result.1)

  // A tree is solved as if the groups had room for anything. If they haven't, that's still a bound.
  on_tree = trees.solve(network)
  if on_tree is some(shortest) and traffic.fits(network, shortest) {
    return (shortest, shortest.size)
  }

  lower_bound = max(on_tree?.size else bounds.lower_bound(network), crossings.lower_bound(network))

  // Cutting detours during the search would steer it elsewhere, and could cost a round.
  (detours.cut_out(network, search(network, lower_bound, options)), lower_bound)
}

// Gives the pieces the caller's numbers again, and sorts the round.
fn for_caller(network: Network, round: [Transfer]) -> List<Transfer> {
  var transfers = round.map(each => Transfer { ..each, piece: network.pieces[each.piece].id })
  transfers.sort_by(each => (each.from, each.to, each.piece))
  transfers
}
