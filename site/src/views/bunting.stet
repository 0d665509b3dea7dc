// A string of papel picado, the cut paper flags that hang over a fiesta.

const flags = 15
const flag_spacing = 54.0

pub view Bunting() {
  <svg
    class="bunting"
    viewBox="0 0 {F64(flags) * flag_spacing} 66"
    preserveAspectRatio="xMidYMin slice"
    aria-hidden="true"
  >
    <path d="M0 2Q405 34 810 2" fill="none" stroke="#7c3f14" stroke-width="1"/>
    for at in 0..flags { <Flag at={at}/> }
  </svg>
}

view Flag(at: Int) {
  // This runs from -1 to 1 along the string, which sags as a parabola does.
  across = F64(2 * at + 1) / F64(flags) - 1.0
  x = (F64(at) + 0.5) * flag_spacing

  <g
    class="color-{at * 5 % 6}"
    transform="translate({x} {18.0 - 16.0 * across * across}) rotate({-4.5 * across})"
  >
    if at % 2 == 0 {
      <path
        fill-rule="evenodd"
        d="M-23 0h46v36l-5.75 6-5.75-6-5.75 6-5.75-6-5.75 6-5.75-6-5.75 6-5.75-6zM0 16q-5-6 0-11 5 5 0 11zM0 22q-5 6 0 11 5-5 0-11zM3 19q6-5 11 0-5 5-11 0zM-3 19q-6-5-11 0 5 5 11 0zM-15 5l3 3-3 3-3-3zM15 5l3 3-3 3-3-3zM-15 27l3 3-3 3-3-3zM15 27l3 3-3 3-3-3z"
      />
    } else {
      <path
        fill-rule="evenodd"
        d="M-23 0h46v36a5.75 5.75 0 0 1-11.5 0 5.75 5.75 0 0 1-11.5 0 5.75 5.75 0 0 1-11.5 0 5.75 5.75 0 0 1-11.5 0zM0 15c4-8 15-1 0 13-15-14-4-21 0-13zM-16 6l2.5 4-2.5 4-2.5-4zM16 6l2.5 4-2.5 4-2.5-4zM-16 22l2.5 4-2.5 4-2.5-4zM16 22l2.5 4-2.5 4-2.5-4zM0 4l2.5 2.5L0 9l-2.5-2.5z"
      />
    }
  </g>
}
