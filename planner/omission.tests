import ./problem { Stop, Travel }
import ./samples { open_between, shop, street }
import ./timetable { Timetable }

fn omitted(problem: Problem, order: [Size], stop: Size) -> Omission {
  timetable = Timetable.of(problem, order) else panic("the order keeps the opening hours")
  Omission.of(problem, order, timetable.finishes, stop)
}

test "a stop beyond the end of the round needs the way there and back, and its visit" {
  expect omitted(street([shop(1), shop(3)], 30), [0], 1) == Omission {
    stop: 1,
    detour: 45,
    insertion: Insertion { position: 0, extra_time: 45, overrun: 40 },
  }
}

test "a wait absorbs a detour" {
  problem = street([open_between(shop(1), 100, 200), shop(3)], 999)
  expect omitted(problem, [0], 1) == Omission {
    stop: 1,
    detour: 45,
    insertion: Insertion { position: 0, extra_time: 0, overrun: 0 },
  }
}

test "a stop goes last if it would make another one late" {
  problem = street([open_between(shop(1), 0, 15), shop(3)], 70)
  expect omitted(problem, [0], 1).insertion == Insertion { position: 1, extra_time: 45, overrun: 0 }
}

test "a stop that clashes with the opening hours has only a detour" {
  problem = street([open_between(shop(1), 0, 15), open_between(shop(3), 0, 35)], 999)
  expect omitted(problem, [0], 1) == Omission { stop: 1, detour: 45, insertion: none }
}

test "a stop that's a shortcut saves time" {
  travel = Travel.of([[0, 50, 1], [1, 0, 50], [50, 1, 0]])
  problem = Problem { stops: [shop(1), shop(2)], travel, allowance: 60 }
  expect omitted(problem, [0], 1) == Omission {
    stop: 1,
    detour: -43,
    insertion: Insertion { position: 0, extra_time: -43, overrun: 0 },
  }
}
