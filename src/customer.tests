import ./helpers/customers { customers_at, size_within, upright }
import ./helpers/plane { distance_to_line }
import ./sketch { Vec }
import ./slide { Opening }

fn Customer.size(self) -> Vec {
  size_within(@silhouette().outline().map(point => Vec.of(point)))
}

test "a customer is as tall as I asked, and narrower to match" {
  height = each(60..=100)
  for customer in customers_at(height) {
    error = customer.size() - Customer { ..customer, height: 100 }.size() * F64(height) / 100
    expect error.y.abs() <= 0.5 and error.x.abs() <= 3
  }
}

test "every customer lies within the part of the floor that the ticket fills" {
  for customer in customers_at(each(60..=100)) {
    expect customer.silhouette().outline().all(point => Opening.shadow.bounds.has(point))
  }
}

test "every customer has two heels, in one line, each at least 5 mm wide" {
  for customer in customers_at(each(60..=100)) {
    for heel in customer.silhouette().heels() {
      expect (Vec.of(heel[1]) - Vec.of(heel[0])).length() >= 5
      for end in heel {
        offset = Vec.of(end) - lying.origin
        expect (offset.x * lying.y_axis.x + offset.y * lying.y_axis.y).abs() < 0.01
      }
    }
  }
}

fn side_of(from: Point, to: Point, point: Point) -> Int {
  ((to.x - from.x) * (point.y - from.y) - (to.y - from.y) * (point.x - from.x)).sign()
}

fn edges_meet(a: Point, b: Point, c: Point, d: Point) -> Bool {
  max(a.x, b.x) >= min(c.x, d.x)
    and max(c.x, d.x) >= min(a.x, b.x)
    and max(a.y, b.y) >= min(c.y, d.y)
    and max(c.y, d.y) >= min(a.y, b.y)
    and side_of(a, b, c) * side_of(a, b, d) <= 0
    and side_of(c, d, a) * side_of(c, d, b) <= 0
}

// A cut that met itself, or the other one, would free a scrap of the customer or of the floor.
test "no customer's cuts touch or cross" {
  for customer in customers_at(each(60..=100)) {
    outline = customer.silhouette().outline()
    for i in 0..outline.size {
      for j in i + 2..(if i == 0 { outline.size - 1 } else { outline.size }) {
        expect not edges_meet(
          outline[i],
          outline[i + 1],
          outline[j],
          outline[(j + 1) % outline.size],
        )
      }
    }
  }
}

// Places that are far apart along the cut but close on the paper would be a thin neck or a sliver.
test "no customer has a neck or a gap under 2 mm wide, but for tips under 6 mm long" {
  set_time_limit(120s)
  for customer in customers_at(each(60..=100)) {
    points = customer.silhouette().outline().map(point => Vec.of(point))
    var along: List<F64> = [0]
    for i, at in points {
      along.push(along[i] + (points[(i + 1) % points.size] - at).length())
    }

    for i, at in points {
      for j, from in points {
        (to_start, to_end) = ((along[i] - along[j]).abs(), (along[i] - along[j + 1]).abs())
        if min(min(to_start, to_end), along[points.size] - max(to_start, to_end)) > 12 {
          expect distance_to_line(at, from, points[(j + 1) % points.size]) >= 2
        }
      }
    }
  }
}

// A short leg would pass for a tip above, but the customer stands on it.
test "each leg, and the gap between them, is at least 2 mm wide all the way down" {
  for customer in customers_at(each(60..=100)) {
    Silhouette { around, between_legs } = customer.silhouette()
    inside = between_legs.map(point => Vec.of(point))
    for leg in [inside[..3], inside[4..]] {
      expect leg.size == 3 and leg.all(at => upright(at).x.abs() >= 1)
      for i in 1..3 {
        expect around.all(point => distance_to_line(Vec.of(point), leg[i - 1], leg[i]) >= 2)
      }
    }
  }
}
