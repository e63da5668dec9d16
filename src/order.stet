// What the giver chose, and how that changes the story that was dealt.
import ./customer { Build, Customer, Hat, Outfit }
import ./needs { Need }
import ./portrait { Coat, Feature, Looks, Skin, Trim }
import ./story { Story }

// Whatever is none is left as it was dealt.
pub data Order {
  bought: Need? = none,
  hat: Hat? = none,
  build: Build? = none,
  outfit: Outfit? = none,
  coat: Coat? = none,
  scarf: Trim? = none,
  skin: Skin? = none,
  face: Feature? = none,
}

// The whole story is dealt first, so that a choice can't change what's dealt after it.
pub fn Order.fill(self, dealt: Story) -> Story uses nothing {
  need = @bought else dealt.need
  hat = @hat else dealt.customer.hat
  Story {
    ..dealt,
    customer: Customer {
      ..dealt.customer,
      build: @build else dealt.customer.build,
      outfit: @outfit else dealt.customer.outfit,
      hat,
    },
    looks: Looks {
      coat: @coat else dealt.looks.coat,
      trim: @scarf else dealt.looks.trim,
      skin: @skin else dealt.looks.skin,
      feature: @face else dealt.looks.feature,
    },
    need,
    pence_lent: need.pence + (dealt.pence_lent - dealt.need.pence),
    note: dealt.note_for(hat),
  }
}
