import ./events { Momentum }

const undefined = F64.nan()

// An event of jets along the x axis, with these values of pt.
fn event_with(pts: [F64]) -> Event {
  particles = pts.map(pt => Particle {
    kind: :jet,
    charge: 0.0,
    momentum: Momentum { energy: pt, x: pt, y: 0.0, z: 0.0 },
  })

  Event { number: 0, particles, missing_x: 0.0, missing_y: 0.0 }
}

fn singles(positions: [Int]) -> List<Member> { positions.map(position => Member.single(position)) }

test "members go by rising key, with undefined ones last, and by falling pt in a tie" {
  event = event_with([90.0, 80.0, 70.0, 60.0, 50.0, 40.0])
  keys = [undefined, 0.0, 2.0, undefined, -0.0, -1.0]
  order = each([0, 1, 2, 3, 4, 5], [5, 4, 3, 2, 1, 0], [3, 4, 0, 5, 1, 2])
  expect pick(singles(order), List.filled(6, 1.0), order.map(at => keys[at]), event)
    == singles([5, 1, 4, 2, 0, 3])
}

test "members that tie in every way are all kept, unless their condition is false or undefined" {
  event = event_with([50.0, 50.0, 50.0, 50.0])
  expect pick(of_kind(:jet, event), [1.0, 0.0, undefined, 1.0], List.filled(4, 1.0), event)
    == singles([0, 3])
}

expect union(singles([0, 2]), singles([2, 1, 0])) == singles([0, 2, 1])
