// What the giver chose, and how that changes the story that was dealt.
import ./customer { Build, Customer, Hat, Height, Outfit }
import ./darkness { reason_space }
import ./needs { Need }
import ./portrait { Coat, Feature, Looks, Skin, Trim }
import ./space { Space }
import ./story { Story, shelving_in }
import ./ticket { note_space }
import ./wording

// Whatever is none is left as it was dealt.
pub data Order {
  bought: Need? = none,
  hat: Hat? = none,
  build: Build? = none,
  outfit: Outfit? = none,
  coat: Coat? = none,
  scarf: Trim? = none,
  skin: Skin? = none,
  face: Feature? = none,
  height: Height = 100,
  note: Text? = none,
  why: Text? = none,
}

pub table Fault | message: LogLine {
  unwritable    | wording.unwritable
  too_long      | "too long to fit on the ticket, where lines break only at spaces and hyphens"
}

pub data Refusal { option: Text, fault: Fault }

// Returns the giver's words as they'll be written in a space.
fn own_words(option: Str, given: Text?, space: Space) -> Text? {
  text = try given
  if not wording.is_writable(text) { fail Refusal { option, fault: :unwritable } }
  words = wording.tidied(text)
  if not space.holds(words) { fail Refusal { option, fault: :too_long } }
  words
}

// Whether two stories agree in all that no choice may change.
spec fn is_same_deal(one: Story, other: Story) -> Bool {
  one.name == other.name
    and one.seed == other.seed
    and one.ticket_number == other.ticket_number
    and one.decor_seed == other.decor_seed
    and one.customer.left_arm == other.customer.left_arm
    and one.customer.right_arm == other.customer.right_arm
    and one.pence_lent - one.need.pence == other.pence_lent - other.need.pence
}

// The whole story is dealt first, so that a choice can't change what's dealt after it.
pub fn Order.fill(self, dealt: Story) -> Story uses nothing {
  // I get what I chose, and where I chose nothing, what was dealt.
  claim if succeeds {
    result.need == (@bought else dealt.need)
      and result.customer.hat == (@hat else dealt.customer.hat)
      and result.customer.build == (@build else dealt.customer.build)
      and result.customer.outfit == (@outfit else dealt.customer.outfit)
      and result.looks.coat == (@coat else dealt.looks.coat)
      and result.looks.trim == (@scarf else dealt.looks.trim)
      and result.looks.skin == (@skin else dealt.looks.skin)
      and result.looks.feature == (@face else dealt.looks.feature)
  }

  claim if succeeds { result.customer.height == @height }
  claim if succeeds { is_same_deal(result, dealt) }
  claim if succeeds and @note is none { result.shelving == dealt.shelving }
  claim if @note is none and @why is none { succeeds }

  note = own_words("note", @note, note_space)
  why = own_words("why", @why, reason_space)
  need = @bought else dealt.need
  hat = @hat else dealt.customer.hat
  Story {
    ..dealt,
    customer: Customer {
      ..dealt.customer,
      build: @build else dealt.customer.build,
      outfit: @outfit else dealt.customer.outfit,
      hat,
      height: @height,
    },
    looks: Looks {
      coat: @coat else dealt.looks.coat,
      trim: @scarf else dealt.looks.trim,
      skin: @skin else dealt.looks.skin,
      feature: @face else dealt.looks.feature,
    },
    need,
    reason: why else need.reason,
    pence_lent: need.pence + (dealt.pence_lent - dealt.need.pence),
    note: note else dealt.note_for(hat),
    shelving: if note is some(words) {
      shelving_in(words) else dealt.shelving
    } else {
      dealt.shelving
    },
  }
}
