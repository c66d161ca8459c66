// Compares leaving late with the same plan without it, and with the slow model.

import rounds { NoRound, Options, Problem, Round, plan }
import ../planner/model
import ../planner/samples { town }

const exactly = Options {}
const by_search = Options { exact_up_to: 0, attempts: 20 }

// Only the time of setting out and the visits' times may differ, and the model says how.
fn checked_round(problem: Problem, options: Options) -> Round? {
  late = Options { ..options, leave_late: true }
  usual = plan(problem, options) catch NoRound(failure) {
    match failure {
      :impossible => expect plan(problem, late) fails NoRound.impossible
      :not_found => expect plan(problem, late) fails NoRound.not_found
    }

    return none
  }

  round = plan(problem, late)
  (sets_out, visits) = model.leaving_late(problem, usual.visits.map(visit => visit.stop))
  expect round == Round { ..usual, sets_out, visits }
  round
}

test "odd rounds leave late as the model says, whether or not that saves all their waiting" {
  options = each(exactly, by_search)
  var saved_all = 0, saved_some = 0
  for seed in 0..2000 {
    problem = model.odd_problem(seed, seed % 9)
    round = checked_round(problem, options) else continue
    if round.sets_out == problem.departure { continue }
    if round.visits.all(visit => visit.arrives == visit.begins) {
      saved_all += 1
    } else {
      saved_some += 1
    }
  }

  expect saved_all >= 200 and saved_some >= 20
}

test "a large round leaves late as the model says" (seed: Int) {
  expect checked_round(town(seed, 30, 6000, true), by_search) is not none
}
