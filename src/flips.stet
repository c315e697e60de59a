// A flip of one bit, and how --flip spells it.
import ./crew { Id }
import ./pages { Bit }

pub data Flip { tick: Size, computer: Id, page: Size, bit: Bit }

pub Flip is Shown {
  fn text(self) -> Text { "{@tick}:{crew.name(@computer)}:{@page}:{@bit}" }
}

pub Flip is FromText {
  misfit = "must be TICK:COMPUTER:PAGE:BIT, with a computer from A to D and a bit from 0 to 511"

  fn read(text: Str) -> Flip? {
    [tick, name, page, bit] = text.split(':').list() else return none
    Flip {
      tick: try Size.of(try tick.to_int()),
      computer: try crew.named(name),
      page: try Size.of(try page.to_int()),
      bit: try Bit.of(try bit.to_int()),
    }
  }
}
