import icons { Icon }

// A button that moves the round on. Another may then appear in its place, so the second half of a
// double click is ignored.
pub view StepButton(on.press, children: view(), ...button) {
  <button on.click={if event.click_count <= 1 { on.press() }} ...>
    children()
  </button>
}

// `less` and `more` name the two buttons.
pub view Stepper(
  label: Str,
  shown: Str,
  less: Str,
  more: Str,
  number: Int,
  most: Int,
  on.set: Int,
) {
  <div class="stepper" role="group" aria-label={label}>
    <button
      class="ghost icon"
      aria-label={less}
      disabled={number <= 1}
      on.click={on.set(number - 1)}
    >
      <Icon name={icons.minus}/>
    </button>
    <output>{shown}</output>
    <button
      class="ghost icon"
      aria-label={more}
      disabled={number >= most}
      on.click={on.set(number + 1)}
    >
      <Icon name={icons.plus}/>
    </button>
  </div>
}
