// The customer's face and clothes, drawn within their silhouette.
import markup
import random
import ./chalk { Chalk, line, rub, shape }
import ./customer { Arm, Customer, Hat, Outfit, pick }
import ./sketch { Frame }
import ./svg

pub type Feature = plain | spectacles | moustache | freckles

pub table Coat | chalk: Chalk {
  blue         | :blue
  green        | :green
  violet       | :violet
  rose         | :rose
}

pub table Trim | chalk: Chalk {
  yellow       | :yellow
  orange       | :orange
  white        | :white
}

pub table Skin | chalk: Chalk {
  peach        | :peach
  brown        | :brown
}

pub data Looks { coat: Coat, trim: Trim, skin: Skin, feature: Feature }

pub fn Looks.invent(edit rng: random.Rng) -> Looks {
  Looks {
    coat: pick(edit rng, Coat.all),
    trim: pick(edit rng, Trim.all),
    skin: pick(edit rng, Skin.all),
    feature: pick(edit rng, Feature.all),
  }
}

pub fn draw(customer: Customer, looks: Looks) -> Html {
  right = customer.frame()
  left = right.mirrored()
  (left_arm, right_arm) = customer.arm_frames()
  edge = [svg.closed(customer.silhouette().outline())]
  marks = [
    svg.fill(edge, Chalk.slate.color),
    leg(left, customer.toe_room()),
    leg(right, customer.toe_room()),
    clothes(right, customer.outfit, looks),
    arm(left_arm, customer.left_arm, looks),
    arm(right_arm, customer.right_arm, looks),
    face(right, looks),
    shape(right, "-3.4,35 ~0,33.6 3.4,35 3.8,33 ~0,31.2 -3.8,33 z", looks.trim.chalk, 0.7),
    shape(right, "0.8,32.2 3,32.6 4,26.6 1.8,26.2 z", looks.trim.chalk, 0.7),
    line(right, "2,26.2 1.9,25.2 | 2.9,26.4 3,25.3 | 3.8,26.6 4.1,25.6", looks.trim.chalk),
    hat(right, customer.hat, looks),
  ]

  svg.clipped("customer", edge, "{marks}")
}

fn leg(side: Frame, toe_room: F64) -> Html {
  shoe = "1.7,0.4 {6.9 + toe_room},0.4 ~{7 + toe_room},2 4.7,2.6 1.9,2.6 z"
  marks = [
    shape(side, "1.7,2.8 4.7,2.8 5.3,3.4 5.8,17 0,17 0,14.4 1.6,14.2 z", :gray, 0.25),
    shape(side, shoe, :brown, 0.5),
  ]

  "{marks}"
}

fn clothes(at: Frame, outfit: Outfit, looks: Looks) -> Html {
  chest = "6.6,20 6,33 2.4,34.4 -2.4,34.4 -6,33 -6.6,20"
  marks: List<Html> = match outfit {
    :overcoat => [
      shape(at, "8.2,10.1 {chest} -8.2,10.1 z", looks.coat.chalk),
      line(at, "-0.4,32 -0.8,10.4 | -6,17.6 -3,17 | 6,17.6 3,17"),
      rub(at, "@-2,29,.45 | @-2,25.5,.45 | @-2,22,.45 | @-2,18.5,.45", :white),
      shape(at, "2.6,11.6 5.6,11.9 5.3,14.7 2.4,14.4 z", looks.trim.chalk),
    ]
    :skirt => [
      shape(at, "9.2,5.9 ~8.6,13 {chest} ~-8.6,13 -9.2,5.9 z", looks.coat.chalk),
      shape(at, "-3.8,21 3.8,21 ~5.6,15 5.6,9.6 ~0,8 -5.6,9.6 ~-5.6,15 z", :white, 0.55),
      line(at, "-6.4,21.2 6.4,21.2 | -8.8,7.4 8.8,7.4"),
      line(at, "-2,16.4 2,16.4 ~2,13 0,13 ~-2,13 z", :slate),
      rub(at, "@-.6,29.6,.45 | @-.6,26.8,.45 | @-.6,24,.45", :white),
    ]
    :jacket => [
      shape(at, "7,16.4 {chest} -7,16.4 z", looks.coat.chalk),
      shape(at, "-2.4,32.6 2.4,32.6 2,19 0,17.8 -2,19 z", :brown),
      line(at, "-2.6,32 -4.4,29.4 -2.2,25 | -6,20.4 -3.4,20 | 6,20.4 3.4,20"),
      rub(at, "@0,28,.4 | @0,25.2,.4 | @0,22.4,.4", :white),
      shape(at, "-4.9,7.4 -2.6,7.6 -2.7,10 -5,9.8 z", looks.trim.chalk),
    ]
  }

  "{marks}"
}

table sleeve_of(pose: Arm) -> Str {
  :hanging  => "5.8,33 ~10,31.2 12.1,21.4 9.8,20.8 6.6,25.6"
  :pocketed => "5.8,33 ~9.3,31.8 11,25.6 ~10,22.8 6,20 4.8,22.4 7.8,25.6 6.2,28"
  :asking   => "5.8,33 ~9.3,31.8 10.1,25.9 11.8,25.2 11.8,22.7 9,23 6.4,25.6"
  :waving   => "5.8,33 9.8,32 10.8,35.8 13.2,35.4 11.9,29.7 ~9.8,27.4 6.2,28.4"
}

table hand_of(pose: Arm) -> Str {
  :hanging  => "@11.4,19.5,1.2,1.5"
  :pocketed => ""
  :asking   => "@13.4,23.8,1.4,1.2"
  :waving   => "@12.3,37.4,1.4,1.6"
}

fn arm(side: Frame, pose: Arm, looks: Looks) -> Html {
  "{shape(side, sleeve_of(pose), looks.coat.chalk)}{shape(side, hand_of(pose), looks.skin.chalk, 0.8)}"
}

table strokes_of(feature: Feature) -> Str {
  :plain      => ""
  :spectacles => "@-1.7,39.2,1.25 | @1.7,39.2,1.25 | -.45,39.4 .45,39.4"
  :moustache  => "-2.4,37.3 ~-1,36.6 0,37.4 ~1,36.6 2.4,37.3 | -1.4,37.2 0,37.5 1.4,37.2"
  :freckles   => "@-2.8,38,.04 | @-2,37.7,.04 | @-2.7,37.3,.04 | @2.8,38,.04 | @2,37.7,.04 | @2.7,37.3,.04"
}

fn face(at: Frame, looks: Looks) -> Html {
  marks = [
    shape(at, "@0,39.2,4,4.6", looks.skin.chalk, 0.9),
    rub(at, "@-2.5,37.6,.9 | @2.5,37.6,.9", :rose, 0.6),
    rub(at, "@-1.7,39.2,.4,.5 | @1.5,39.2,.4,.5", :slate),
    line(at, "-2.5,40.4 -1.1,40.9 | 2.3,40.4 .9,40.9 | -.1,38.8 -.6,37.8 .1,37.7", :slate, 0.22),
    line(at, "-.9,36.3 ~0,35.9 .9,36.4 | {strokes_of(looks.feature)}", :slate, 0.24),
  ]

  "{marks}"
}

// The hat is its own profile and that profile's mirror image, closed along the brow.
fn hat(at: Frame, style: Hat, looks: Looks) -> Html {
  brow = if style is :bun | :curls { "0,43 ~2,41 4.2,39.8" } else { "0,41.8 4.2,41.4" }
  half = "{brow} {style.profile}"
  (color, trimming) = match style {
    :bowler => (Chalk.gray, "-4.2,43.7 4.2,43.7")
    :top_hat => (Chalk.gray, "-3.7,44 3.7,44 | -3.7,44.6 3.7,44.6")
    :flat_cap => (Chalk.brown, "-5,42.2 ~0,44.4 5,42.2")
    :sou_wester => (Chalk.yellow, "-4,43.6 ~0,44.4 4,43.6")
    :bobble_hat => (looks.coat.chalk, "-4.6,43.2 ~0,44 4.6,43.2 | @0,48.7,1")
    :bun => (Chalk.gray, "-2,45.3 ~0,45.9 2,45.3")
    :curls => (Chalk.orange, "@-4.6,41.6,.6 | @4.6,41.6,.6 | @-2.8,44,.7 | @2.8,44,.7 | @0,45,.7")
  }

  edge = at.stroke(half) + at.mirrored().stroke(half).reversed()
  "{chalk.shade([edge], color, 0.45)}{line(at, trimming, looks.trim.chalk, 0.45)}"
}

test "each color that can be chosen is the chalk of that name" {
  expect Coat.all.all(coat => coat.name == coat.chalk.name)
  expect Trim.all.all(trim => trim.name == trim.chalk.name)
  expect Skin.all.all(skin => skin.name == skin.chalk.name)
}
