import cli
import io
import ./customer { Build, Hat, Height, Outfit }
import ./needs { Need }
import ./order { Order }
import ./portrait { Coat, Feature, Skin, Trim }
import ./preview
import ./sheet
import ./story { Story }
import ./summary
import ./wording { Name }

// Draws a sheet, as SVG, that folds into a tiny pawnshop for shadows.
data Options {
  name: Name,     // the customer's name
  seed: Int,      // any whole number
  bought: Need?,  // what the loan bought
  // the hat or hair (one of bowler, top-hat, flat-cap, sou-wester, bobble-hat, bun, curls)
  hat: HatWord?,
  build: Build?,    // the customer's build
  outfit: Outfit?,  // what the customer wears
  coat: Coat?,      // the outfit's color
  scarf: Trim?,     // the color of the scarf and all the trim
  skin: Skin?,      // the skin's color
  face: Feature?,   // what's on the face
  // the customer's height, as a percentage of a grown-up's, from 60 to 100
  height: HeightText = "100",
  note: cli.AnyText?,  // your own words, in place of the broker's note
  why: cli.AnyText?,   // your own words, in place of the reason beside the shadow
  preview: Bool,       // draw the folded model, before and after the pull, instead of the sheet
  story: Bool,         // give the story as text, instead of a picture
  out: cli.File?,      // save to this file instead of printing
} where not (story and preview), "--story can't be used with --preview"

Options is cli.Cli {
  name as "NAME",
  seed as "SEED",
  bought as "--bought WORD",
  hat as "--hat WORD",
  build as "--build WORD",
  outfit as "--outfit WORD",
  coat as "--coat WORD",
  scarf as "--scarf WORD",
  skin as "--skin WORD",
  face as "--face WORD",
  height as "--height PERCENT",
  note as "--note TEXT",
  why as "--why TEXT",
  out as "-o --out FILE"
}

// If the option were a Hat, cli would take "top_hat" as well as "top-hat".
type HatWord = Text
  where hat_called(it) is not none,
    "has to be one of bowler, top-hat, flat-cap, sou-wester, bobble-hat, bun, curls"

fn hat_called(word: Str) -> Hat? { Hat.all.first_where(hat => hat.word() == word) }

// If the option were a Height, cli would refuse "72.5" without giving the range.
type HeightText = Text where parse_height(it) is not none, "has to be a whole number from 60 to 100"

fn parse_height(text: Str) -> Height? { Height.of(try text.to_int()) }

fn Options.order(self) -> Order {
  Order {
    bought: @bought,
    hat: if @hat is some(word) { hat_called(word) } else { none },
    build: @build,
    outfit: @outfit,
    coat: @coat,
    scarf: @scarf,
    skin: @skin,
    face: @face,
    height: parse_height(@height) else panic("its type has checked it"),
    note: @note?.text(),
    why: @why?.text(),
  }
}

fn main() -> u8 {
  options = cli.read<Options>("pawnshop") catch e { return cli.report(e) }
  story = options.order().fill(Story(options.name, options.seed)) catch e {
    return cli.report(cli.invalid("pawnshop", "--{e.option}: {e.fault.message}"))
  }

  output = if options.story {
    summary.write(story)
  } else if options.preview {
    preview.draw(story)
  } else {
    sheet.draw(story)
  }

  io.save_or_print(options.out?.path(), add => add(output)) catch e {
    return io.report(1, "pawnshop: {e}")
  }

  0
}
