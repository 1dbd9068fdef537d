// The numbers that a field takes. One Range both judges an entry and says what's wanted.

pub type Hundredths = Decimal(2)

// Metres and money are counted in hundredths.
pub type Unit = centimetres | pieces | metres | money(currency: Text)

pub data Range { unit: Unit, least: Size, most: Size, allows_blank: Bool = false }

pub fn centimetres(least: Size, most: Size) -> Range { Range { unit: :centimetres, least, most } }

pub fn Range.has(self, number: Int) -> Bool { @least <= number <= @most }

pub fn Range.is_whole(self) -> Bool { @unit is :centimetres | :pieces }

pub fn Range.in_words(self) -> Text {
  what: Text = match @unit {
    :centimetres => "whole centimetres"
    :pieces => "a whole number of pieces"
    :metres => "metres"
    :money(currency) if currency.is_blank() => "an amount of money"
    :money(currency) => "an amount in {currency.trim()}"
  }

  decimals = if @is_whole() { "" } else { ", with up to two decimals" }
  blank = if @allows_blank { ", or a blank" } else { "" }
  "{what} from {@spelled(@least)} to {@spelled(@most)}{decimals}{blank}"
}

fn Range.spelled(self, number: Int) -> Text {
  if @is_whole() { return number.with_commas() }
  if number % 100 == 0 { (number / 100).with_commas() } else { "{Hundredths.units(number)}" }
}

expect Range { unit: :money(" "), least: 5, most: 100_000 }.in_words()
  == "an amount of money from 0.05 to 1,000, with up to two decimals"
