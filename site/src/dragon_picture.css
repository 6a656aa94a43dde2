svg {
  display: block;
  width: 100%;
  height: auto;
  overflow: visible;
  stroke-linecap: round;
  stroke-linejoin: round;
}

.moss { --skin: #58b774; --dark: #348a55; --light: #a9e2b4 }
.ember { --skin: #ef7458; --dark: #c04a35; --light: #fcbba6 }
.sky { --skin: #5aa9ea; --dark: #3679bd; --light: #b2daf9 }
.plum { --skin: #a47ee0; --dark: #7650b8; --light: #d7c2f6 }
.gold { --skin: #f0b73f; --dark: #c3861b; --light: #fbe09b }

.skin { fill: var(--skin) }
.dark { fill: var(--dark); stroke: var(--dark); stroke-width: 2 }
.snout { fill: var(--light) }
.membrane { fill: var(--light); stroke: var(--dark); stroke-width: 5 }
.rib { fill: none; stroke: var(--dark); stroke-width: 2.5 }
.arm { fill: none; stroke: var(--dark); stroke-width: 11 }
.belly { fill: #fff2cf }
.stripe { fill: none; stroke: #ecd39a; stroke-width: 2.5 }
.claws { stroke: #fff2cf; stroke-width: 4 }
.horn, .eggshell { fill: #fff6dd; stroke: #dcc189; stroke-width: 2.5 }
.crown, .sparkles { fill: #ffd045; stroke: #d99a12; stroke-width: 2 }
.cheek { fill: #ff8fa3; opacity: 0.6 }
.tongue { fill: #ff8fa3 }
.white { fill: #fff }
.ink { fill: #33263f }
.line { fill: none; stroke: #33263f; stroke-width: 3.5 }
.question { fill: none; stroke: var(--dark); stroke-width: 6 }
.shadow { fill: #0002 }

.head { transform-origin: 120px 120px; transition: rotate 0.3s }
.puzzled .head { rotate: -8deg }

@media (prefers-reduced-motion: no-preference) {
  .eyes { transform-origin: 120px 77px; animation: blink 5s infinite }
  .delighted .creature { animation: hop 0.5s 3 }
  .delighted .wing { animation: flap 0.25s 6 }
}

@keyframes blink { 0%, 94%, 100% { scale: 1 } 97% { scale: 1 0.1 } }
@keyframes hop { 50% { translate: 0 -14px } }
@keyframes flap { 50% { rotate: -18deg } }
