// The label and unit round a field that holds a measure.
pub view Measure(label: Str, unit: Str = "cm", hint: Str = "", children: view()) {
  <label class="measure">
    {label}
    <span class="input">children()<span aria-hidden="true">{unit}</span></span>
    if not hint.is_empty() { <small>{hint}</small> }
  </label>
}
