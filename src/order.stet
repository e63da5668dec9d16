// What the giver chose, and how that changes the story that was dealt.
import ./customer { Build, Customer, Hat, Outfit }
import ./lettering { Space }
import ./needs { Need }
import ./portrait { Coat, Feature, Looks, Skin, Trim }
import ./story { Story, is_name, shelving_in, tidied }
import ./ticket { note_space, reason_space }

// Whatever is none is left as it was dealt.
pub data Order {
  bought: Need? = none,
  hat: Hat? = none,
  build: Build? = none,
  outfit: Outfit? = none,
  coat: Coat? = none,
  scarf: Trim? = none,
  skin: Skin? = none,
  face: Feature? = none,
  note: Text? = none,
  why: Text? = none,
}

pub table Fault | message: LogLine {
  unwritable    | "must be one line of UTF-8 text, and not blank"
  too_long      | "too long to fit on the ticket, where lines break only at spaces"
}

pub data Refusal { option: Text, fault: Fault }

// Returns the giver's words as they'll be written in a space.
fn own_words(option: Str, given: Text?, space: Space) -> Text? {
  text = try given
  if not is_name(text) { fail Refusal { option, fault: :unwritable } }
  words = tidied(text)
  if not space.holds(words) { fail Refusal { option, fault: :too_long } }
  words
}

// The whole story is dealt first, so that a choice can't change what's dealt after it.
pub fn Order.fill(self, dealt: Story) -> Story uses nothing {
  note = own_words("note", @note, note_space)
  why = own_words("why", @why, reason_space)
  need = @bought else dealt.need
  hat = @hat else dealt.customer.hat
  Story {
    ..dealt,
    customer: Customer {
      ..dealt.customer,
      build: @build else dealt.customer.build,
      outfit: @outfit else dealt.customer.outfit,
      hat,
    },
    looks: Looks {
      coat: @coat else dealt.looks.coat,
      trim: @scarf else dealt.looks.trim,
      skin: @skin else dealt.looks.skin,
      feature: @face else dealt.looks.feature,
    },
    need,
    reason: why else need.reason,
    pence_lent: need.pence + (dealt.pence_lent - dealt.need.pence),
    note: note else dealt.note_for(hat),
    shelving: if note is some(words) {
      shelving_in(words) else dealt.shelving
    } else {
      dealt.shelving
    },
  }
}
