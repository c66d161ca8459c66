import ./problem { Stop, Travel }
import ./samples { open_between, shop, street }

fn route_through(problem: Problem, order: [Size]) -> Route {
  Route.of(problem, order) else panic("the order fits")
}

test "filling prefers the most weight for the time, and takes a stop only once" {
  problem = street([shop(3), shop(1), shop(1)], 65)
  var route = route_through(problem, [])
  weights = [(0, 5.0), (1, 3.0), (2, 1.0), (1, 3.0)]
  fill(problem, edit route, weights.map(((stop, weight)) => Candidate { stop, weight }))
  expect route.order.sorted() == [1, 2]
}

test "an exchange drops stops to make room" {
  problem = street([shop(3), shop(1), shop(1), shop(4)], 65)
  route = route_through(problem, [1, 2])
  expect exchange(problem, route, 0)?.order == [0]
  expect exchange(problem, route, 3) is none
}

test "a stop that earns nothing is dropped, unless it's required" {
  problem =
    street([shop(1, 0), shop(2, -1), Stop { ..shop(3, -1), is_required: true }, shop(4)], 999)
  var route = route_through(problem, [0, 1, 2, 3])
  drop_useless(problem, edit route)
  expect route.order == [2, 3]
}

test "a stop that earns nothing is kept as a shortcut" {
  travel = Travel.of([[0, 1, 99], [99, 0, 1], [1, 99, 0]])
  problem = Problem { stops: [shop(1, -1), shop(2, 5)], travel, allowance: 20 }
  var route = route_through(problem, [0, 1])
  drop_useless(problem, edit route)
  expect route.order == [0, 1]
}

test "a zigzag is straightened, unless the opening hours call for it" {
  is_urgent = each(false, true)
  third = if is_urgent { open_between(shop(3), 0, 40) } else { shop(3) }
  problem = Problem { ..street([shop(1), shop(2), third, shop(9)], 999), finish: :at_last_stop }
  var route = route_through(problem, [0, 2, 1, 3])
  untangle(problem, edit route, List.filled(4, [0, 1, 2, 3]))
  expect route.order == if is_urgent { [0, 2, 1, 3] } else { [0, 1, 2, 3] }
}
