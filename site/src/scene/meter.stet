// The box's mouth, which is a meter of the wait so far.
import ../rules/chase
import ../rules/press { Wait, classify, long_wait_ms }

const half_width = 150.0

// `waited_ms` is none until the first wait begins.
pub view Meter(waited_ms: Int?) {
  live current = waited_ms.map(ms => classify(ms))
  live needle = 2.0 * half_width * chase.progress(waited_ms else 0, 0, 2 * long_wait_ms)

  <g class="meter" transform="translate(210 416)">
    <rect class="rim" x="-9" y="-8" width="318" height="60" rx="14"/>
    for wait in Wait.all {
      <g
        class="zone {wait.name}"
        class.current={@current == wait}
        transform="translate({F64(Int(wait)) * half_width} 0)"
      >
        <rect width={half_width} height="44" rx="6"/>
        <text x={half_width / 2.0} y="30">{wait.name}</text>
      </g>
    }
    <path
      class="needle"
      transform="translate({@needle.to_fixed(1)} 0)"
      d="M -8 -12 h 16 l -5 12 v 44 l 5 12 h -16 l 5 -12 v -44 Z"
    />
  </g>
}
