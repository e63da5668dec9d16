// Rule 2, on the finished sheet. These tests lay the printed holes over the printed ticket.
import ./customer { Customer, Height }
import ./helpers/customers { customers_at, every_customer }
import ./helpers/plane { bounds, is_inside }
import ./helpers/printout { Printout, on_floor, on_ticket, printed }
import ./helpers/raster { Raster }
import ./holes
import ./needs { Need }
import ./order { Order }
import ./sketch { Stroke, Vec, vec }
import ./story { Story }
import ./svg
import ./ticket

const pushed_in: F64 = 0
const pulled_out: F64 = 43

// The ticket may be this far out of place, in any direction.
const errors: List<Vec> = [
  vec(0, 0),
  vec(1.9, 0),
  vec(-1.9, 0),
  vec(0, 1.9),
  vec(0, -1.9),
  vec(1.3, 1.3),
  vec(1.3, -1.3),
  vec(-1.3, 1.3),
  vec(-1.3, -1.3),
]

// Returns the part of the ticket that's under a hole, as it lies on the sheet.
fn under(hole: Stroke, pull: F64, error: Vec = vec(0, 0)) -> Stroke {
  hole.map(at => on_ticket.place(at - on_floor.origin - vec(pull, 0) + error))
}

fn Printout.seen_through(self, hole: Stroke, pull: F64) -> List<F64> {
  Raster(self, under(hole, pull), 0).through(under(hole, pull))
}

// Returns what's seen through a hole, for each way that the ticket may be out of place.
fn Printout.views(self, hole: Stroke, pull: F64) -> List<List<F64>> {
  raster = Raster(self, under(hole, pull), 2)
  errors.map(error => raster.through(under(hole, pull, error)))
}

fn average(dots: [F64]) -> F64 { dots.sum() / F64(dots.size) }

fn share_of_bright_chalk(dots: [F64]) -> F64 { F64(dots.count(dot => dot > 120)) / F64(dots.size) }

// A child's hole has fewer dots, by the square of their height.
fn is_all_dark(dots: [F64], height: Height = 100) -> Bool {
  dots.size > height * height and dots.all(dot => dot < 20)
}

// Seams and nails are the darkest marks on the boards, and they're far lighter than slate.
fn is_all_floorboards(dots: [F64]) -> Bool {
  dots.all(dot => 80 < dot < 230) and average(dots) > 190 and dots.any(dot => dot < 130)
}

fn shop_that_lent_for(need: Need) -> Story { Order { bought: need }.fill(Story("Ada", Int(need))) }

test "for every purchase, the shadow is all dark until the pull, and then all floorboards" {
  set_time_limit(120s)
  printout = printed(shop_that_lent_for(each(Need.all)))
  shadow = printout.cuts().shadow()
  expect printout.views(shadow, pushed_in).all(view => is_all_dark(view))
  expect printout.views(shadow, pulled_out).all(view => is_all_floorboards(view))
}

test "for every purchase, the basket is empty until the pull, and then shows it and names it" {
  set_time_limit(120s)
  need = each(Need.all)
  printout = printed(shop_that_lent_for(need))
  basket = printout.cuts().basket
  expect share_of_bright_chalk(printout.seen_through(basket, pushed_in)) < 0.03
  expect printout.words_in(under(basket, pushed_in)) == ""
  expect share_of_bright_chalk(printout.seen_through(basket, pulled_out)) > 0.06
  expect printout.words_in(under(basket, pulled_out)) == need.purchase

  // The caption alone won't do, and none of the picture may be hidden by the floor.
  around_basket = under(on_floor.stroke("45,64 87,64 87,89 45,89"), pulled_out)
  picture = Raster(printout.without_words(), around_basket, 0)
  in_view = picture.through(under(basket, pulled_out)).count(dot => dot > 120)
  expect in_view > 1000 and in_view == picture.through(around_basket).count(dot => dot > 120)
}

test "no two purchases look alike in the basket" {
  set_time_limit(120s)
  pictures = Need.all.map(need => {
    printout = printed(shop_that_lent_for(need))
    printout.without_words().seen_through(printout.cuts().basket, pulled_out)
  })

  for i, one in pictures {
    for other in pictures[..i] {
      expect List.filled_by(one.size, dot => (one[dot] - other[dot]).abs()).count(gap => gap > 40)
        > 1000
    }
  }
}

test "the shadow comes and goes, whatever the seed does to the floorboards" (seed: Int) {
  set_time_limit(120s)
  printout = printed(Story("Ada", seed))
  shadow = printout.cuts().shadow()
  expect is_all_dark(printout.seen_through(shadow, pushed_in))
  expect printout.views(shadow, pulled_out).all(view => is_all_floorboards(view))
}

test "the shadow comes and goes, whatever I choose" (order: Order, seed: Int) {
  set_time_limit(120s)
  wordy = Order { ..order, note: "Åsa, jiggy! ".repeat(16), why: "Åsa, (jiggy) ".repeat(4) }
  printout = printed(wordy.fill(Story("Ada", seed)))
  shadow = printout.cuts().shadow()
  expect printout.views(shadow, pushed_in).all(view => is_all_dark(view, order.height))
  expect is_all_floorboards(printout.seen_through(shadow, pulled_out))
}

// There are a thousand customers, so these tests draw just the ticket's dark patch.
fn darkness_for(story: Story) -> Printout {
  Printout(svg.placed(on_ticket, ticket.darkness_alone(story)).xml())
}

fn hole_of(customer: Customer) -> Stroke {
  holes.shadow_of(customer).edge.map(at => on_floor.place(Vec.of(at)))
}

test "every customer's shadow is all dark" {
  set_time_limit(120s)
  customer = each(every_customer())
  printout = darkness_for(Story { ..Story("Ada", 1), customer })
  expect printout.views(hole_of(customer), pushed_in).all(view => is_all_dark(view))
}

test "a child's shadow is all dark" (customer: Customer) {
  set_time_limit(120s)
  printout = darkness_for(Story { ..Story("Ada", 1), customer })
  expect printout.views(hole_of(customer), pushed_in)
    .all(view => is_all_dark(view, customer.height))
}

// The shadow is painted last, and its chalk border reaches 2.3 mm past the hole.
test "no customer's shadow covers the line about why the money was needed" {
  set_time_limit(120s)
  writing = Need.all.flat_map(need => {
    lines = darkness_for(Order { bought: need }.fill(Story("Ada", 1))).marks
      .filter(mark => mark.words != "" and need.reason.contains(mark.words))
    expect lines.map(line => line.words).join(" ") == need.reason
    lines.flat_map(line => line.points())
  })

  (low, high) = bounds(writing, 2.3)
  for customer in List.filled_by(41, n => customers_at(60 + n)).flatten() {
    edge = under(hole_of(customer), pushed_in)
    expect not is_inside(low, edge)
    for i in 1..edge.size {
      (start, end) = bounds(edge[i - 1..=i], 0)
      expect start.x > high.x or end.x < low.x or start.y > high.y or end.y < low.y
    }
  }
}
