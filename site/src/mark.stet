import ./rules/sun { Light }

// The sign for a sunny or a shaded roof. The two differ in shape as well as in color.
pub view Mark(light: Light, is_broken: Bool = false, ...span) {
  <span class="mark mark-{light.name}" class.broken={is_broken} aria-hidden="true" ...></span>
}
