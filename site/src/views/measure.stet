// The label and unit round a field that holds a measure.
pub view Measure(label: Str, unit: Str = "cm", hint: Str = "", children: view()) {
  <div class="measure">
    <label>{label} <span class="input">children()<span>{unit}</span></span></label>
    if not hint.is_empty() { <small>{hint}</small> }
  </div>
}
