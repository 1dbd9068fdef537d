// The numbers that were refused and haven't been put right. They're kept here, and not in their
// fields, since the press that ends an entry may also take its field off the screen.
import ./rules/job { Job }

// What a field belongs to.
pub type Subject = job | panels | flaw(number: Int) | new_flaw

pub data Field { subject: Subject, label: Text }

pub fn Field.name(self) -> Text {
  match @subject {
    :job | :panels => @label
    :flaw(number) => "Flaw {number}: {@label}"
    :new_flaw => "New flaw: {@label}"
  }
}

// `kept` is the value that the field was left with.
pub data Refusal { message: Text, kept: Int?, is_field_drawn: Bool = true }

pub var by_field = Map<Field, Refusal>()

pub fn add(field: Field, refusal: Refusal) { @by_field[field] = refusal }

pub fn forget(field: Field) { @by_field.retain((other, _) => other != field) }

pub fn forget_all_of(subject: Subject) { @by_field.retain((field, _) => field.subject != subject) }

pub fn forget_those_removed(before: Job, after: Job) {
  kept = Set.of(after.flaws.map(flaw => flaw.number))
  for flaw in before.flaws {
    if not kept.has(flaw.number) { forget_all_of(:flaw(flaw.number)) }
  }

  // The later lines may change their letters, so a message could end up beside the wrong one.
  if after.panels.size < before.panels.size or after.line_count() < before.line_count() {
    forget_all_of(:panels)
  }
}

pub fn forget_undrawn() { @by_field.retain((_, refusal) => refusal.is_field_drawn) }

pub fn forget_all() { @by_field.clear() }

pub fn note_drawn(field: Field, is_drawn: Bool) {
  if edit @by_field.get(field) is some(refusal) { refusal.is_field_drawn = is_drawn }
}
