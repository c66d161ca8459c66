// Why giving each required stop a day is the same as pairing off the nodes.

part of day_each

spec fn can_take(today: Problem, stop: Size) -> Bool {
  today.stops.get(stop)?.is_required == true and rules.fits(today, [stop])
}

spec fn are_nodes_of(problem: TripProblem, nodes: [Node]) -> Bool {
  count = problem.stops.size
  nodes.size == count + problem.days.size and every index, node in nodes {
    node.is_left == (index < count)
      and if index < count {
        node.needs_partner == problem.stops[index].is_required and every other: Size {
          node.links.has(other)
            == (count <= other < nodes.size and can_take(on(problem, other - count), index))
        }
      } else {
        node.needs_partner != rules.fits(on(problem, index - count), []) and every stop: Size {
          node.links.has(stop) == can_take(on(problem, index - count), stop)
        }
      }
  }
}

spec fn as_partners(problem: TripProblem, orders: [List<Size>]) -> [Size?] {
  range_list(0, problem.stops.size + orders.size).map(node => partner_in(problem, orders, node))
}

spec fn partner_in(problem: TripProblem, orders: [List<Size>], node: Int) -> Size? {
  if orders.get(node - problem.stops.size) is some(order) { return order.first() }
  day = try orders.find_where(order => order.first() == node)
  Size.of(problem.stops.size + day)
}

proof fn orders_are_a_solution(problem: TripProblem, nodes: [Node], orders: [List<Size>]) {
  require are_nodes_of(problem, nodes),
    nodes.size <= 1 << 56,
    trip_rules.give_a_day_each(problem, orders)
  claim matching.is_solution(nodes, as_partners(problem, orders))
}
