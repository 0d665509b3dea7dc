// A drawing of a musician in a charro suit. The style sheet has its colors.
import ../rules/music { Role }

pub view Musician(holding: Role, is_singing: Bool, is_missing: Bool) {
  <svg
    class="musician"
    class.missing={is_missing}
    viewBox="0 0 100 160"
    aria-hidden="true"
    data-holding={holding}
  >
    <ellipse class="shadow" cx="50" cy="154" rx="27" ry="4"/>
    <Legs/>
    <g class="swaying">
      <Jacket/>
      <Head is_singing={is_singing}/>
      match holding {
        :singer => <OpenArms/>
        :violin => <Violin/>
        :trumpet => <Trumpet/>
        :vihuela => <Strummed size={0.78} neck={40}/>
        :guitar => <Strummed size={1.0} neck={44}/>
        :guitarron => <Strummed size={1.42} neck={30}/>
      }
      if is_singing {
        <path class="note" d="M14 58a4 3.2 0 1 1-1.8-2.7V43l8 2.5v3.5l-6.2-1.8z"/>
      }
    </g>
  </svg>
}

view Legs() {
  <path class="suit" d="M36 98h28l-1 50H53l-3-36-3 36H37z"/>
  <path class="suit" d="M37 147h10v7H31q0-4 6-7zM63 147H53v7h16q0-4-6-7z"/>
  <path class="buttons" d="M38.5 108l.8 36M61.5 108l-.8 36"/>
}

view Jacket() {
  <path class="suit" d="M32 66q1-6 18-8 17 2 18 8l-3 35H35z"/>
  <path class="shirt" d="M43 59h14l-4 38h-6z"/>
  <path class="tie" d="M35.5 96h29v5h-29z"/>
  <path class="tie" d="M50 63l-9-4v9l6-2.5-3 10h4l2-8 2 8h4l-3-10 6 2.5v-9z"/>
}

view Head(is_singing: Bool) {
  <circle class="skin" cx="50" cy="46" r="12.5"/>
  <path class="face" d="M43 46.5q2-2 4 0M53 46.5q2-2 4 0"/>
  if is_singing {
    <ellipse class="hole" cx="50" cy="52.5" rx="2.6" ry="3"/>
  } else {
    <path class="face" d="M47 52q3 2.5 6 0"/>
  }
  <path class="hat" d="M38 31q2-22 12-22t12 22z"/>
  <path class="tie" d="M38.7 24.5h22.6l1 6H37.7z"/>
  <path class="hat" d="M12 23q14 8 38 7 24 1 38-7-4 17-38 18-34-1-38-18z"/>
  <path class="embroidery" d="M20 30q10 6 30 6t30-6"/>
}

view OpenArms() {
  <path class="arm" d="M35 67l-7 16 13-3M65 67l12 10 11-9"/>
  <circle class="skin" cx="44" cy="79" r="3.8"/>
  <circle class="skin" cx="90" cy="66" r="3.8"/>
}

view Violin() {
  <path class="arm" d="M65 67l11 16 9-12M35 67l-3 18 19 1"/>
  <g transform="translate(66 64) rotate(14) scale(.55)">
    <path
      class="violin"
      d="M-20 0c0-15 13-15 17-10q4 5 8 0c4-4 14-3 14 10S9 14 5 10q-4-5-8 0C-7 15-20 15-20 0z"
    />
    <path class="neck" d="M-2-2.2h44v4.4H-2zM41 0a4 4 0 1 1 0 .1z"/>
  </g>
  <path class="bow" d="M52 89l22-44"/>
  <circle class="skin" cx="54" cy="85" r="3.8"/>
  <circle class="skin" cx="85" cy="70" r="3.5"/>
}

view Trumpet() {
  <path class="arm" d="M35 67l7 13 22-17M65 67l10 9-1-12"/>
  <g transform="translate(52 53) rotate(-4)">
    <path class="tubing" d="M14 1a4 4 0 0 0 0 8h13a4 4 0 0 0 0-8M17-5V8M21-5V8M25-5V8"/>
    <path class="brass" d="M0-1.3h30q9 0 14-8v18.6q-5-8-14-8H0z"/>
  </g>
  <circle class="skin" cx="66" cy="61" r="3.6"/>
  <circle class="skin" cx="75" cy="62" r="3.6"/>
}

// The vihuela, the guitar and the guitarrón differ in their size and the length of their neck.
view Strummed(size: F64, neck: Int) {
  <path class="arm" d="M65 67l8 19 3-9"/>
  <g transform="translate(45 92) rotate(-27) scale({size})">
    <path
      class="wood"
      d="M-20 0c0-17 15-17 21-11q3 2 6 0c6-4 14-1 14 11S13 15 7 11q-3-2-6 0C-5 17-20 17-20 0z"
    />
    <circle class="hole" cx="5" cy="0" r="4.2"/>
    <path class="neck" d="M-12-5h2.5V5H-12zM9-2H{neck - 4}v-1.2h9v6.4h-9V2H9z"/>
    <path class="strings" d="M-10-1H{neck}M-10 1H{neck}"/>
  </g>
  <path class="arm" d="M35 67l-8 14 12 8"/>
  <circle class="skin" cx="42" cy="91" r="3.8"/>
  <circle class="skin" cx="73" cy="78" r="3.6"/>
}
