// Gives each required stop a day to itself, if that can be done. A day that can't go straight to
// its finish in time has to get one of them too, as a shortcut.

part proofs/day_each

import ./indexes { indexes_where }
import ./matching { Node }
import ./problem { Problem }
import ./rules
import ./timetable { set_out }
import ./trip_problem { TripProblem }
import ./trip_rules { on }

// Whether a day fits with no visits, and with each required stop as its only one.
data Choices { can_be_free: Bool, can_take: List<Bool> }

internal fn orders(problem: TripProblem) -> List<List<Size>>? {
  proved require trip_rules.is_ready(problem)
  claim if result is some(found) { trip_rules.is_feasible(problem, found) }
  claim every other: List<List<Size>> {
    if trip_rules.give_a_day_each(problem, other) { result is not none }
  }

  claim never panics

  nodes = nodes_of(problem)
  prove every other: List<List<Size>> {
    if trip_rules.give_a_day_each(problem, other) {
      matching.is_solution(nodes, as_partners(problem, other))
    }
  } by {
    orders_are_a_solution(problem, nodes, other)
  }

  partners = try matching.partners_of(nodes)
  List.filled_by(problem.days.size, day => {
    if partners[problem.stops.size + day] is some(stop) { [stop] } else { [] }
  })
}

// A node for each stop, and then one for each day.
fn nodes_of(problem: TripProblem) -> List<Node> {
  proved require trip_rules.is_ready(problem)
  claim are_nodes_of(problem, result) and matching.is_graph(result)
  claim never panics

  days = List.filled_by(problem.days.size, day => Choices.of(problem.on(day)))
  stop_count = problem.stops.size
  stop_nodes = List.filled_by(stop_count, stop => Node {
    is_left: true,
    needs_partner: problem.stops[stop].is_required,
    links: indexes_where(
      stop_count + days.size,
      node => node >= stop_count and days[node - stop_count].can_take[stop],
    ),
  })

  day_nodes = days.map(day => Node {
    is_left: false,
    needs_partner: not day.can_be_free,
    links: indexes_where(stop_count, stop => day.can_take[stop]),
  })

  stop_nodes + day_nodes
}

fn Choices.of(today: Problem) -> Choices {
  proved require rules.is_ready(today)
  claim result.can_be_free == rules.fits(today, []) and result.can_take.size == today.stops.size
  claim every stop, fits in result.can_take { fits == can_take(today, stop) }
  claim never panics

  Choices {
    can_be_free: set_out(today).finish(today) <= today.deadline(),
    can_take: List.filled_by(today.stops.size, stop => {
      today.stops[stop].is_required
        and set_out(today).visit(today, stop) is some(visited)
        and visited.finish(today) <= today.deadline()
    }),
  }
}
