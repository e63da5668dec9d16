import cli
import io
import ./preview
import ./sheet
import ./story { Name, Story }

// Draws a sheet, as SVG, that folds into a tiny pawnshop for shadows.
data Options {
  name: Name,      // the customer's name
  seed: Int,       // any whole number
  preview: Bool,   // draw the folded model, before and after the pull, instead of the sheet
  out: cli.File?,  // save to this file instead of printing
}

Options is cli.Cli { name as "NAME", seed as "SEED", out as "-o --out FILE" }

fn main() -> u8 {
  options = cli.read<Options>("pawnshop") catch e { return cli.report(e) }
  story = Story(options.name, options.seed)
  picture = if options.preview { preview.draw(story) } else { sheet.draw(story) }
  io.save_or_print(options.out?.path(), add => add(picture)) catch e {
    return io.report(1, "pawnshop: {e}")
  }

  0
}
