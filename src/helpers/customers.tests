// The customers that the tests try, and how they're measured.
import ../customer { Arm, Build, Customer, Hat, Height, Outfit }
import ../sketch { Vec, vec }
import ./plane { bounds }

pub fn every_customer() -> List<Customer> {
  var customers = List<Customer>()
  for build in Build.all {
    for outfit in Outfit.all {
      for hat in Hat.all {
        for left_arm in Arm.all {
          for right_arm in Arm.all {
            customers.push(Customer { build, outfit, left_arm, right_arm, hat })
          }
        }
      }
    }
  }

  customers
}

// Returns every grown-up, or else enough children that each build has each pose, on each side, with
// every outfit and with every hat. The two arms are far apart, and so are the outfit and the hat.
pub fn customers_at(height: Height) -> List<Customer> {
  if height == 100 { return every_customer() }
  every_customer()
    .filter(one => one.left_arm == one.right_arm and Int(one.outfit) == Int(one.hat) % 3)
    .map(one => Customer { ..one, height })
}

// Returns where a point of the floor is on the customer: across from their middle, and up from
// their heels.
pub fn upright(at: Vec) -> Vec {
  offset = at - vec(55, 57.6)
  vec(12 * offset.x + 5 * offset.y, 5 * offset.x - 12 * offset.y) / 13
}

// Returns the greatest width and the height of a customer with this edge.
pub fn size_within(edge: [Vec]) -> Vec {
  (low, high) = bounds(edge.map(at => upright(at)), 0)
  high - low
}
