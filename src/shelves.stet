// The shelves of other people's shadows. One place is kept free for the customer's.
import markup
import random
import ./chalk { line, rub, shape }
import ./lettering { paragraph }
import ./sketch { Frame }

// The ways to put a shadow away. Each is up to 13 mm wide and 8.5 tall, and sits on y = 0.
table Bundle | body: Str | creases: Str {
  stacked    | "-5,0 5,0 ~6.6,1.2 5,2.3 ~6.2,3.4 4.6,4.4 ~5.8,5.8 4,6.4 -4.4,6.4 ~-6,5.4 -4.8,4.4 ~-6.4,3.2 -5,2.3 ~-6.6,1 z" | "-5,2.3 3,2.3 | 4.6,4.4 -2.6,4.4"
  hatted     | "-5,0 5,0 ~6.4,1.2 5,2.2 3,2.4 ~3.6,4 3,5 4.4,5.2 2.6,5.8 2.9,8.4 -.9,8.4 -.6,5.8 -2.4,5.2 -1,5 ~-1.6,4 -1,2.4 -5,2.4 ~-6.4,1.2 z" | "-5,1.2 2.6,1.2"
  waving     | "-5,0 5,0 ~6.4,1 5,2 ~6.2,3.2 4.4,3.8 4.6,5.8 5.8,7 4.8,6.9 4.7,8.3 4,7.2 3.2,8.2 3.1,7 2,7 3.1,5.8 2.8,3.8 -4.6,3.8 ~-6.2,3 -5,2 ~-6.4,1 z" | "-5,2 3,2"
  booted     | "-5,0 5,0 ~6.4,1.4 5,3 2,3 3.2,6.2 5.4,6.2 ~5.6,7.6 2,7.8 .2,3 -1.4,3 -1.8,6.4 .2,6.8 ~0,8.2 -3.4,7.8 -3.2,3 -5,3 ~-6.4,1.4 z" | "5,1.5 -3,1.5"
  rolled     | "-3,0 4,0 ~6.2,.2 6.2,2.8 ~6.2,5.4 4,5.6 -3,5.6 ~-6,5.4 -6,2.8 ~-6,.2 z" | "-3,5.6 ~-.6,5 -.8,2.6 ~-1,.8 -3,1 ~-4.8,1.2 -4.6,3 ~-4.2,4.4 -3,4.2 ~-1.6,3.4 -3,2.4 | 2.4,0 ~3.8,2.8 2.4,5.6"
  rabbit     | "-5,0 5,0 ~6.4,1.2 5,2.4 1,2.4 1,3.6 ~4.6,3.4 4,4.8 ~3,6 1.6,6 ~2.2,9.4 .3,6.2 ~-1.8,9.6 -.9,5.6 -1.2,2.4 -5,2.4 ~-6.4,1.2 z" | "-5,1.2 3,1.2 | @1.8,4.9,.2"
  asleep     | "-5.4,0 5,0 ~6.6,1.6 5,3.2 ~2,5.4 -1.4,3.6 ~-1.4,6 -3.6,6 ~-6.4,5.6 -5.8,2.8 ~-6.4,1 z" | "-4.6,3.8 ~-3.8,3 -3,3.8 | 0,6.4 1.2,6.4 0,5.4 1.2,5.4 | 2.2,8.2 3.8,8.2 2.2,6.8 3.8,6.8"
}

const owners: List<Text> = [
  "the bishop", "Mrs Orr", "one twin", "a tenor", "Capt. Bell", "the midwife", "Old Tam",
  "a juggler", "Miss Okoro", "the mayor", "unclaimed", "Mr Singh", "a sweep", "Dr Lindqvist",
  "the bride", "no name", "Widow Amis", "a poet, again", "the ferryman", "Little Wen",
]

const bishop = "the bishop"  // The broker's note may speak of this one.

const rows = 4
const columns = 3

// What the broker's note says about the place that's kept for the customer.
pub type Shelving = anywhere | top_shelf | with_bishop

data Pledge { owner: Text, kind: Bundle, is_mirrored: Bool }

// The places run from left to right, starting on the bottom shelf. The one that's kept is none.
type Stock = List<Pledge?>

fn deal(edit rng: random.Rng) -> Stock {
  free_place = rng.between(2 * columns, rows * columns - 1)  // It's high, where it can be seen.
  var bundles = Bundle.all[..] + Bundle.all, stock = Stock()
  rng.shuffle(edit bundles)
  for place, owner in rng.sample(owners, rows * columns) {
    if place == free_place {
      stock.push(none)
    } else {
      stock.push(Pledge { owner, kind: bundles[place], is_mirrored: not rng.chance(0.5) })
    }
  }

  stock
}

// Makes the note true, by changing two places at most. It changes none if the note is true already,
// and uses no random numbers, since either would change somebody's shop.
fn arrange(edit stock: Stock, shelving: Shelving) {
  free_place = stock.find(none) else panic("no place is kept")
  (column, row) = (free_place % columns, free_place / columns)
  match shelving {
    :anywhere => {}
    :top_shelf => stock.swap(free_place, (rows - 1) * columns + column)
    :with_bishop => {
      beside = if column == 0 { free_place + 1 } else { free_place - 1 }
      if stock.find_where(pledge => pledge?.owner == bishop) is some(place) {
        if place / columns != row { stock.swap(place, beside) }
      } else {
        neighbor = stock[beside] else panic("two places are kept")
        stock[beside] = Pledge { ..neighbor, owner: bishop }
      }
    }
  }
}

// The case is 46 mm wide and 52 tall, and the frame's origin is its bottom left corner.
pub fn draw(at: Frame, ticket_number: Int, shelving: Shelving, edit rng: random.Rng) -> Html {
  var marks: List<Html> = [shape(at, "0,0 46,0 46,52 0,52 z", :gray, 0.28)]
  var stock = deal(edit rng)
  arrange(edit stock, shelving)
  for place, held in stock {
    (column, row) = (F64(place % columns), F64(place / columns))
    spot = at.moved(8 + column * 15, 3.4 + row * 12.8)
    marks.push(shape(spot, "-7.5,0 7.5,0 7.5,-3.2 -7.5,-3.2 z", :brown, 0.1))
    if held is some(pledge) {
      marks.push(bundle(if pledge.is_mirrored { spot.mirrored() } else { spot }, pledge.kind))
      marks.push(label(spot, pledge.owner, :white))
    } else {
      marks.push(label(spot, "for No. {ticket_number}", :yellow))
    }
  }

  "{marks}"
}

fn bundle(at: Frame, kind: Bundle) -> Html {
  "{shadow(at.moved(0, 0.2), kind.body)}{line(at.moved(0, 0.2), kind.creases, :gray, 0.2)}"
}

fn label(at: Frame, text: Str, color: chalk.Chalk) -> Html {
  paragraph(at.moved(0, -1.6), text, 1.65, 13.6, 2.8, color)
}

// Draws a closed shape as somebody's shadow.
pub fn shadow(at: Frame, drawing: Str) -> Html {
  "{rub(at, drawing, :soot)}{line(at, drawing, :white, 0.18)}"
}

test "the shelves hold eleven owners' shadows, and keep one place for this ticket" (seed: Int) {
  var rng = random.new(seed)
  picture = draw(Frame.upright(sketch.vec(0, 0)), 412, each(Shelving.all), edit rng).into_text()
  expect picture.count("for No. 412") == 1
  expect owners.count(owner => picture.contains("aria-label='{owner}'")) == 11
}
