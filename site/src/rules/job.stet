// Everything that the buyer enters about one bolt.
import json { Json }
import ./cloth { Cloth, max_length }
import ./flaw { Flaw }
import ./panel { Panel, Piece }

pub type Money = Decimal(2)

pub const max_price: Money = 1_000_000

pub type Price = Money where 0 <= it <= max_price

// What the claim says about the purchase. `price` is for a metre.
pub data Order {
  cloth_name: Text = "",
  mill: Text = "",
  reference: Text = "",
  buyer: Text = "",
  price: Price? = none,
  currency: Text = "EUR",
}

pub fn Order.title(self) -> Text {
  if @cloth_name.is_blank() { "Unnamed cloth" } else { @cloth_name.trim() }
}

// What a length in centimetres cost, to the nearest cent, or none if there's no price.
pub fn Order.value_of(self, length: Int) -> Text? {
  amount = cost_of(length, try @price)
  "{@currency.trim()} {amount.text().with_commas()}".trim()
}

fn cost_of(length: Size, price: Price) -> Money {
  // It's out by half a cent at most, and that half is rounded up.
  claim -50 < 100 * result.units - price.units * length <= 50

  Money.units((price.units * length + 50) / 100)
}

expect Order { price: 1000.01 }.value_of(150) == "EUR 1,500.02"
expect Order {}.value_of(150) is none

pub data Job {
  order: Order = Order {},
  cloth: Cloth,
  flaws: List<Flaw> = [],
  panels: List<Panel> = [],
} where 1 <= cloth.length <= max_length and is_numbered_in_order(flaws)

pub Job is Json

// Pins are numbered one at a time, so only a damaged file gets this far.
const implausible_flaw_number = 1_000_000_000

pub fn Job.from_file(text: Str) -> Job? {
  job = try json.try_decode<Job>(text)
  if job.flaws.any(flaw => flaw.number >= implausible_flaw_number) { return none }
  job
}

// No two flaws share a number.
fn is_numbered_in_order(flaws: [Flaw]) -> Bool {
  every i in 1..flaws.size { flaws[i - 1].number < flaws[i].number }
}

pub fn Job.next_flaw_number(self) -> Int {
  // A new pin never replaces an old one.
  claim every flaw in @flaws { flaw.number < result }

  (@flaws.last()?.number else 0) + 1
}

// A flaw that has the next number, and has yet to be given its place and size.
pub fn Job.new_flaw(self, is_visible: Bool) -> Flaw {
  Flaw { number: @next_flaw_number(), is_visible, along: 0, across: 0, length: 1, width: 1 }
}

// Adds a flaw, or replaces the one that has its number.
pub fn Job.with_flaw(self, flaw: Flaw) -> Job {
  // The layout can only avoid the flaws that it's given, so no other is lost, changed or made up.
  claim every other: Flaw {
    result.flaws.has(other)
      == if other.number == flaw.number { other == flaw } else { @flaws.has(other) }
  }

  claim result.order == @order and result.cloth == @cloth and result.panels == @panels

  flaws = @without_flaw(flaw.number).flaws + [flaw]
  Job { ..self, flaws: flaws.sorted_by(it => it.number) }
}

pub fn Job.without_flaw(self, number: Int) -> Job {
  claim every flaw: Flaw {
    result.flaws.has(flaw) == (@flaws.has(flaw) and flaw.number != number)
  }

  claim result.order == @order and result.cloth == @cloth and result.panels == @panels

  Job { ..self, flaws: @flaws.filter(flaw => flaw.number != number) }
}

pub fn Job.name_of(self, piece: Piece) -> Text {
  name = @panels.get(piece.line)?.name else ""
  if name.is_blank() { "Panel" } else { name.trim() }
}
