import ./rules/clue { Verdict }
import ./rules/sun { Light }

// The sign for a sunny or a shaded roof. The two differ in shape as well as in color.
pub view Mark(light: Light, verdict: Verdict = :open, ...span) {
  <span
    class="mark mark-{light.name}"
    class.broken={verdict == :broken}
    class.met={verdict == :met}
    aria-hidden="true"
    ...
  >
    if verdict == :met {
      <svg class="tick" viewBox="0 0 10 10"><path d="M1.4 5.4 4 8 8.6 2.2"/></svg>
    }
  </span>
}
