// The story as text, to be read before anything is printed.
import ./needs
import ./story { Story }

// From "bought" on, each line is an option's name, and a value that the option takes.
pub fn write(story: Story) -> Text uses nothing {
  """
    name: {story.name}
    seed: {story.seed}
    ticket: {story.ticket_number}
    lent: {needs.money(story.pence_lent)}
    bought: {story.need.name}
    why: {story.reason}
    note: {story.note}
    hat: {story.customer.hat.word()}
    build: {story.customer.build.name}
    outfit: {story.customer.outfit.name}
    coat: {story.looks.coat.name}
    scarf: {story.looks.trim.name}
    skin: {story.looks.skin.name}
    face: {story.looks.feature.name}
    height: {story.customer.height}

    """
}
