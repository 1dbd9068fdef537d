// The numbers that were refused and haven't been put right. They're kept here, and not in their
// fields, since the press that ends an entry may also take its field off the screen.
import ./rules/flaw { Flaw }
import ./rules/line_change { LineChange }
import ./rules/panel { letter_of }

// What a field belongs to.
pub type Subject = job | panel(line: Int) | flaw(number: Int) | new_flaw

pub data Field { subject: Subject, label: Text }

pub fn Field.name(self) -> Text {
  match @subject {
    :job => @label
    :panel(line) => "{@label} of {letter_of(line)}"
    :flaw(number) => "Flaw {number}: {@label}"
    :new_flaw => "New flaw: {@label}"
  }
}

pub fn Field.message(self, takes: Str) -> Text { "{@name()} takes {takes}" }

// `kept` is the value that the field was left with.
pub data Refusal { takes: Text, kept: Int?, is_field_drawn: Bool = true }

pub var by_field = Map<Field, Refusal>()

pub fn add(field: Field, refusal: Refusal) { @by_field[field] = refusal }

pub fn forget(field: Field) { @by_field.retain((other, _) => other != field) }

pub fn forget_all_of(subject: Subject) { @by_field.retain((field, _) => field.subject != subject) }

pub fn forget_unpinned(before: [Flaw], after: [Flaw]) {
  kept = Set.of(after.map(flaw => flaw.number))
  for flaw in before {
    if not kept.has(flaw.number) { forget_all_of(:flaw(flaw.number)) }
  }
}

// Keeps each message with its own line, or forgets them all if the lines can't be told apart.
pub fn follow_lines(change: LineChange) {
  match change {
    :unchanged => return
    :inserted(line) => move_down_from(line)
    :relettered => @by_field.retain((field, _) => field.subject is not :panel(_))
  }
}

fn move_down_from(first: Int) {
  var moved = Map<Field, Refusal>()
  for field, refusal in @by_field {
    if field.subject is :panel(line) and line >= first {
      moved[Field { ..field, subject: :panel(line + 1) }] = refusal
    } else {
      moved[field] = refusal
    }
  }

  @by_field = moved
}

pub fn forget_undrawn() { @by_field.retain((_, refusal) => refusal.is_field_drawn) }

pub fn forget_all() { @by_field.clear() }

pub fn note_drawn(field: Field, is_drawn: Bool) {
  if edit @by_field.get(field) is some(refusal) { refusal.is_field_drawn = is_drawn }
}
