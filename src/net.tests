// There's just one net, so these tests try every case.

// The lowest and highest corners of a rectangle of a panel, once it's folded.
fn extent(panel: Panel, area: Rect, lift: Int = 0, card: Int = thickest_card) -> (Place, Place) {
  a = panel.folded(Point { x: area.left, y: area.top }, lift, card)
  b = panel.folded(Point { x: area.right, y: area.bottom }, lift, card)
  (
    Place { x: min(a.x, b.x), y: min(a.y, b.y), z: min(a.z, b.z) },
    Place { x: max(a.x, b.x), y: max(a.y, b.y), z: max(a.z, b.z) },
  )
}

fn facing(panel: Panel, face: Face) -> (Int, Int, Int) {
  origin = Point { x: 0, y: 0 }
  on = panel.folded(origin)
  off = panel.folded(origin, if face == :printed { 1 } else { -1 })
  (off.x - on.x, off.y - on.y, off.z - on.z)
}

fn overlap(a: Rect, b: Rect) -> Bool {
  max(a.left, b.left) < min(a.right, b.right) and max(a.top, b.top) < min(a.bottom, b.bottom)
}

test "every tab lands exactly on its mark, with the glued sides facing each other" {
  joint = each(Joint.all)
  lift = if joint.glue == :printed { 1 } else { -1 }
  (thick_low, high) = extent(joint.tab, joint.tab.flap(), lift * thickest_card)
  (thin_low, _) = extent(joint.tab, joint.tab.flap(), lift * thinnest_card, thinnest_card)

  // The counter moves with the card's thickness, and a tab may start just past the edge of its
  // mate.
  low = if joint.tab.piece == :counter { thin_low } else { thick_low }
  (start, end) = extent(joint.mate, joint.mate.area)
  expect extent(joint.mate, joint.landing)
    == (
      Place { ..low, x: max(low.x, start.x), z: if joint == :c { start.z } else { low.z } },
      Place { ..high, x: min(high.x, end.x) },
    )
  expect joint.landing.corners().all(corner => joint.mate.area.has(corner))

  (x, y, z) = facing(joint.tab, joint.glue)
  expect facing(joint.mate, joint.onto) == (-x, -y, -z)
}

test "no two tabs want the same place" {
  (one, other) = (each(Joint.all), each(Joint.all))
  if one != other and one.mate == other.mate and one.onto == other.onto {
    expect not overlap(one.landing, other.landing)
  }
}

test "no glue goes inside the sleeve, or beside a hole" {
  joint = each(Joint.all)
  if joint.mate is :floor | :base { expect joint.onto == :printed }
  if joint.mate == :floor {
    expect not overlap(joint.landing, each(slide.Opening.all).bounds.grown(2 * mm))
  }
}

test "the folded panels close the sleeve that the ticket is proved to slide in" {
  Rect { left, top, right, bottom } = sleeve
  expect extent(:base, Panel.base.area)
    == (Place { x: 0, y: top, z: -sleeve_height }, Place { x: 9200, y: bottom, z: -sleeve_height })
  expect facing(:base, :printed) == (0, 0, -1)
  expect extent(:left_wall, Panel.left_wall.flap())
    == (Place { x: left, y: 0, z: 0 }, Place { x: left, y: 9587, z: 6400 })

  expect extent(:back_spine, Panel.back_spine.flap())
    == (Place { x: right, y: 0, z: -85 }, Place { x: right, y: stop_width, z: 0 })
  expect extent(:front_spine, Panel.front_spine.flap())
    == (Place { x: right, y: 9600 - stop_width, z: -85 }, Place { x: right, y: 9600, z: 0 })
}

test "the pictures face into the room" {
  expect facing(each(Panel.back_wall, Panel.counter_front), :printed) == (0, 1, 0)
  expect facing(each(Panel.left_wall, Panel.counter_end), :printed) == (1, 0, 0)
  expect facing(each(Panel.floor, Panel.counter_top), :printed) == (0, 0, 1)
}

test "each panel is hinged to its parent, and overlaps no other panel" {
  panel = each(Panel.all)
  if hinge_of(panel) is some(hinge) {
    for end in [panel.edge()[0], panel.edge()[5]] { expect hinge.parent.area.has(end) }
    for end in [panel.outline()[0], panel.outline()[3]] {
      expect panel.folded(end) == hinge.parent.folded(end)
    }
  }

  for other in Panel.all {
    if other != panel and other.piece == panel.piece { expect not overlap(panel.area, other.area) }
  }
}

fn twice_the_area(outline: [Point]) -> Int {
  var total = 0
  for i, from in outline {
    to = outline[(i + 1) % outline.size]
    total += from.x * to.y - to.x * from.y
  }

  total
}

test "a piece's outline encloses its panels and nothing more" {
  piece = each(Piece.all)
  panels = Panel.all.filter(panel => panel.piece == piece)
  expect twice_the_area(piece.outline()) == panels.sum(panel => twice_the_area(panel.edge()))
}
