import ./sketch { Vec }
import ./slide { Opening }

pub fn every_customer() -> List<Customer> {
  var customers = List<Customer>()
  for build in Build.all {
    for outfit in Outfit.all {
      for hat in Hat.all {
        for left_arm in Arm.all {
          for right_arm in Arm.all {
            customers.push(Customer { build, outfit, left_arm, right_arm, hat })
          }
        }
      }
    }
  }

  customers
}

test "every customer lies within the part of the floor that the ticket fills" {
  for customer in every_customer() {
    expect customer.silhouette().outline().all(point => Opening.shadow.bounds.has(point))
  }
}

test "every customer has two heels, in one line, each at least 5 mm wide" {
  for customer in every_customer() {
    for heel in customer.silhouette().heels() {
      expect (Vec.of(heel[1]) - Vec.of(heel[0])).length() >= 5
      for end in heel {
        offset = Vec.of(end) - lying.origin
        expect (offset.x * lying.y_axis.x + offset.y * lying.y_axis.y).abs() < 0.01
      }
    }
  }
}

fn side_of(from: Point, to: Point, point: Point) -> Int {
  ((to.x - from.x) * (point.y - from.y) - (to.y - from.y) * (point.x - from.x)).sign()
}

fn edges_meet(a: Point, b: Point, c: Point, d: Point) -> Bool {
  max(a.x, b.x) >= min(c.x, d.x)
    and max(c.x, d.x) >= min(a.x, b.x)
    and max(a.y, b.y) >= min(c.y, d.y)
    and max(c.y, d.y) >= min(a.y, b.y)
    and side_of(a, b, c) * side_of(a, b, d) <= 0
    and side_of(c, d, a) * side_of(c, d, b) <= 0
}

// A cut that met itself, or the other one, would free a scrap of the customer or of the floor.
test "no customer's cuts touch or cross" {
  for customer in every_customer() {
    outline = customer.silhouette().outline()
    for i in 0..outline.size {
      for j in i + 2..(if i == 0 { outline.size - 1 } else { outline.size }) {
        expect not edges_meet(
          outline[i],
          outline[i + 1],
          outline[j],
          outline[(j + 1) % outline.size],
        )
      }
    }
  }
}

fn distance_to_edge(at: Vec, from: Vec, to: Vec) -> F64 {
  (edge, offset) = (to - from, at - from)
  along = (offset.x * edge.x + offset.y * edge.y) / (edge.x * edge.x + edge.y * edge.y)
  (offset - edge * along.clamp(0, 1)).length()
}

// Places that are far apart along the cut but close on the paper would be a thin neck or a sliver.
test "no customer has a neck or a gap under 2 mm wide, but for tips under 6 mm long" {
  set_time_limit(120s)
  for customer in every_customer() {
    points = customer.silhouette().outline().map(point => Vec.of(point))
    var along: List<F64> = [0]
    for i, at in points {
      along.push(along[i] + (points[(i + 1) % points.size] - at).length())
    }

    for i, at in points {
      for j, from in points {
        (to_start, to_end) = ((along[i] - along[j]).abs(), (along[i] - along[j + 1]).abs())
        if min(min(to_start, to_end), along[points.size] - max(to_start, to_end)) > 12 {
          expect distance_to_edge(at, from, points[(j + 1) % points.size]) >= 2
        }
      }
    }
  }
}
