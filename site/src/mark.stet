import ./rules/press { Wait }

// A wait as it is in Morse, a dot or a dash.
pub view Mark(wait: Wait) {
  <span class="mark {wait.name}"></span>
}
