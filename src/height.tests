// Rule 11, on the finished pictures: my customer is as tall as I asked, and nothing changes but
// them and their shadow.
import ./chalk { Chalk }
import ./customer { Height }
import ./helpers/customers { size_within, upright }
import ./helpers/printout { Cuts, Mark, Printout, on_floor, on_ticket, printed }
import ./order { Order }
import ./preview
import ./sketch { Frame, Stroke, Vec, vec }
import ./story { Story }

// Generated words may be too long, so they're left out.
fn shop_for(order: Order, seed: Int) -> Story {
  Order { ..order, note: none, why: none }.fill(Story("Ada Finch", seed))
}

// Returns the closed edge of the customer, as they're cut.
fn Printout.customer(self) -> Stroke {
  edge = @cuts().shadow()
  edge + [edge[0]]
}

fn size_on_sheet(height: Height) -> Text {
  story = shop_for(Order { build: :stout, hat: :bun, outfit: :skirt, height }, 7)
  size = size_within(printed(story).customer())
  "{size.y.to_fixed(1)} by {size.x.to_fixed(1)}"
}

test size_on_sheet {
  100 => "45.3 by 26.1"
  80  => "36.2 by 20.9"
  60  => "27.2 by 15.7"
}

test "a child's heels are creased from one cut to the other" {
  printout = printed(shop_for(Order { height: each(60, 75, 99) }, 7))
  Cuts { around, between_legs, .. } = printout.cuts()
  valleys = printout.layer("folds")[0].strokes
  expect valleys.has([around[0], between_legs[0]])
  expect valleys.has([between_legs[between_legs.size - 1], around[around.size - 1]])
}

fn is_same_line(one: Stroke, other: Stroke) -> Bool {
  one.size == other.size and one.map(at => at.exact()) == other.map(at => at.exact())
}

// Returns the customer's face and clothes, and then all that isn't the customer or their shadow.
fn Printout.parted(self) -> (List<Mark>, List<Mark>) {
  edge = @customer()
  shadow = edge.map(at => on_ticket.place(at - on_floor.origin))
  var portrait = List<Mark>(), rest = List<Mark>()
  for mark in @marks {
    if mark.clips.any(clip => is_same_line(clip[0], edge)) {
      portrait.push(mark)
    } else {
      strokes = mark.strokes.filter(stroke => {
        not is_same_line(stroke, shadow) and not stroke.all(at => edge.has(at))
      })

      rest.push(Mark { ..mark, strokes })
    }
  }

  (portrait, rest)
}

test "a child is the same customer on the same spot, and nothing else changes" (
  order: Order,
  seed: Int,
) {
  set_time_limit(120s)
  (child, shop) = printed(shop_for(order, seed)).parted()
  (grown_up, usual_shop) = printed(shop_for(Order { ..order, height: 100 }, seed)).parted()
  expect shop == usual_shop

  // Hatching and a line's shake don't shrink, so it's the patches of color that are compared.
  patches = child.filter(mark => mark.kind == :fill)
  usual_patches = grown_up.filter(mark => mark.kind == :fill)
  expect patches.size > 20
  expect patches.map(mark => (mark.color, mark.opacity, mark.points().size))
    == usual_patches.map(mark => (mark.color, mark.opacity, mark.points().size))

  usual_points = points_of(usual_patches)
  for i, at in points_of(patches) {
    expect (at - usual_points[i] * F64(order.height) / 100).length() < leeway(usual_points[i])
  }
}

fn points_of(marks: [Mark]) -> List<Vec> {
  marks.flat_map(mark => mark.points()).map(at => upright(at - on_floor.origin))
}

// Returns how far a point of a grown-up may be, on a child, from its place in an exact small copy.
fn leeway(at: Vec) -> F64 {
  is_shoe = at.y < 3
  is_face_or_chest = at.y > 18 and at.x.abs() < 4.3
  if is_shoe { 2.1 } else if is_face_or_chest { 0.02 } else { 1.8 }
}

test "in both views of the preview, the customer and the shadow are nine tenths as tall" {
  part = each("standing", "customer", "floor", "darkness")
  [child, grown_up] = [90, 100].map(height => {
    picture = preview.draw(Order { height }.fill(Story("Ada Finch", 10)))
    expect picture.count("href='#room'") == 2 and picture.count("href='#ticket'") == 2
    size_within(edge_in(picture, part)).y
  }) else panic("expected two")

  expect (grown_up - 46.56).abs() < 0.02 and (child - 0.9 * grown_up).abs() < 0.02
}

// Returns the customer's edge in the clip with this id, or for "darkness", the edge of the soot.
fn edge_in(picture: Str, id: Str) -> Stroke {
  (_, some(rest)) = picture.cut_text("<clipPath id='{id}'>") else panic("no such clip")
  end: Text = if id == "darkness" { "' fill='{Chalk.soot.color}'" } else { "' clip-rule" }
  (_, some(path)) = rest.cut_text(end).0.cut_last('\'') else panic("no path")

  // The floor's own edge comes before its holes.
  Frame { origin: vec(0, 0) }.strokes(path.replace("M", "|"))[if id == "floor" { 1 } else { 0 }]
}
