// A field for a number, under its label and beside its unit. Other attributes go to its input.

pub view NumberField(label: Str, unit: Str, ...input) {
  <label>
    {label}
    <span class="input">
      <input inputmode="decimal" .../>
      <span>{unit}</span>
    </span>
  </label>
}
