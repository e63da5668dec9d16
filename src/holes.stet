// The edges of the two holes in the floor.
import ./customer { Customer }
import ./geometry { Point }
import ./sketch { Frame, Vec }
import ./slide { Opening }

// What's proved of the ticket is about the bounds, so a hole that strays from them can't be made.
pub type Hole { pub readonly opening: Opening, pub readonly edge: List<Point> }
  where every point in edge { opening.bounds.has(point) }

pub fn shadow_of(customer: Customer) -> Hole {
  Hole { opening: :shadow, edge: customer.silhouette().outline() }
}

pub fn basket_frame() -> Frame { Frame.upright(Vec.center_of(Opening.basket.bounds)) }

pub fn basket() -> Hole {
  mouth = basket_frame().stroke("0,10 ~18,10 18,0 ~18,-10 0,-10 ~-18,-10 -18,0 ~-18,10 z")
  Hole { opening: :basket, edge: mouth[1..].map(at => at.exact()) }
}
