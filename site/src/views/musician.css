.musician {
  display: block;
  width: 100%;
  overflow: visible;
  stroke-linecap: round;
  stroke-linejoin: round;
}

.shadow { fill: #3a140540 }
.suit { fill: #251c2b }
.shirt { fill: #fffaf0 }
.tie { fill: var(--group) }
.skin { fill: #c98d5e }
.hat { fill: #fff3d9; stroke: #b5832e; stroke-width: 0.9 }
.hole, .neck { fill: #3d1d10 }
.wood { fill: #f0b75f; stroke: #7c3f14; stroke-width: 1.4 }
.violin { fill: #b8501c; stroke: #5b230a; stroke-width: 1.6 }
.brass { fill: #ffd34d; stroke: #8f6200; stroke-width: 0.8 }
.note { fill: var(--group); stroke: #fffaf0; stroke-width: 0.8 }

.arm, .face, .buttons, .embroidery, .tubing, .bow, .strings { fill: none }
.arm { stroke: #392d42; stroke-width: 7.5 }
.face { stroke: #3d1d10; stroke-width: 1.2 }
.buttons { stroke: #e9e4da; stroke-width: 2; stroke-dasharray: 0 4.5 }
.embroidery { stroke: var(--group); stroke-width: 2.2; stroke-dasharray: 0 4.4 }
.tubing { stroke: #e0a914; stroke-width: 2 }
.bow { stroke: #fff0d2; stroke-width: 1.3 }
.strings { stroke: #fff0d2; stroke-width: 0.4 }

/* A part that nobody fills is a pale outline of the player it needs. */
.missing :is(.suit, .shirt, .tie, .skin, .hat, .wood, .violin, .brass, .neck, .hole, .note) {
  fill: #fff6e6;
  stroke: #a8431c;
  stroke-width: 1;
  stroke-dasharray: 2.5 2.5;
}

.missing .arm { stroke: #f7dfc0 }
.missing :is(.face, .bow, .tubing) { stroke: #a8431c }
.missing :is(.shadow, .buttons, .embroidery, .strings) { display: none }

/* The stage sets --sway while the song can be played, and staggers the players by --delay. */
@media (prefers-reduced-motion: no-preference) {
  .swaying {
    transform-origin: 50px 105px;
    animation: var(--sway, none) 1.2s ease-in-out var(--delay, 0s) 3;
  }
}
