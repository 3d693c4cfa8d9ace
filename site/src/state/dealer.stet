// The one place where the page gets a deal.
import ../rules/deal { Deal, Number }
import ../rules/habits { Habits }

// A test can seat another cat in the same kitchen, to see that the page doesn't tell them apart.
pub port Rigging {
  other_cat() -> Habits?
}

pub data NoRigging {}

pub NoRigging is Rigging {
  fn other_cat(self) -> Habits? { none }
}

pub fn deal_kitchen(number: Number) -> Deal {
  dealt = deal.deal(number)
  cat = Rigging.other_cat() else return dealt
  Deal.rigged(dealt.kitchen, cat, dealt.terms)
    else panic("a test only seats a cat who can be belled")
}
