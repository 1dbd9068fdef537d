// A box for a whole number or a decimal, and what has been typed into it.
import editing { Draft }
import ../rules/range { Hundredths, Range }

// A draft reads a number as the buyer's language writes it, and leaves the complaining to us.
pub type Typed = whole(Draft<Int>) | decimal(Draft<Hundredths>)

// A slip is anything that the range doesn't take.
pub type Reading = number(Int) | blank | slip

pub fn Typed.of(value: Int?, range: Range) -> Typed {
  if range.is_whole() {
    :whole(value.map(number => Draft.of(number)) else Draft<Int>.blank())
  } else {
    :decimal(value.map(number => Draft.of(Hundredths.units(number))) else Draft<Hundredths>.blank())
  }
}

pub fn Typed.read(self, range: Range) -> Reading {
  (value, text) = match self {
    :whole(draft) => (draft.value(), draft.text())
    :decimal(draft) => (draft.value()?.units, draft.text())
  }

  if value is some(number) and range.has(number) { return :number(number) }
  if text.is_blank() and range.allows_blank { :blank } else { :slip }
}

// An input reads its text by the type of the draft that it's tied to. A draft can't be generic, so
// each type needs an input of its own.
pub view NumberInput(
  edit typed: Typed,
  form: HtmlName?,
  is_refused: Bool,
  message_id: HtmlName,
  on.input,
  on.change,
) {
  match @typed {
    :whole(draft) => <input
      inputmode="numeric"
      value={edit draft}
      form={form}
      aria-invalid={is_refused}
      aria-describedby={message_id}
      on.input={on.input()}
      on.change={on.change()}
    />
    :decimal(draft) => <input
      inputmode="decimal"
      value={edit draft}
      form={form}
      aria-invalid={is_refused}
      aria-describedby={message_id}
      on.input={on.input()}
      on.change={on.change()}
    />
  }
}
