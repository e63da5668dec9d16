// What's printed on the shop and on the counter, as they lie flat.
import markup
import ./chalk { Chalk }
import ./floor
import ./net { Panel, Piece }
import ./story { Story }
import ./svg
import ./walls

pub fn draw(piece: Piece, story: Story) -> Html {
  panels = Panel.all.filter(panel => panel.piece == piece and is_on_show(panel))
  edges = panels.map(panel => svg.around(panel.area))

  // The slate runs a little past the cut, so that a wandering cut leaves no white edge.
  slate = [svg.line(edges, Chalk.slate.color, 1.2), svg.fill(edges, Chalk.slate.color)]
  pictures = panels.map(panel => picture(panel, story))
  "{slate}{pictures}{panels.map(panel => chalk.grain(panel.area))}"
}

// The rest are left white, to save ink and to take glue.
fn is_on_show(panel: Panel) -> Bool {
  panel is :floor | :back_wall | :left_wall | :counter_front | :counter_top | :counter_end
}

fn picture(panel: Panel, story: Story) -> Html {
  match panel {
    :floor => floor.draw(story)
    :back_wall => walls.back(story)
    :left_wall => walls.left(story)
    :counter_front => walls.counter()
    else => ""
  }
}
