// What the tide has left around the pool. None of it is part of the game.
import random
import ./geometry { Point, polar }

data Pebble { at: Point, size: F64, angle: Int }

// There are none at the top or the bottom, where they would lie under words.
const pebbles = scatter_pebbles().filter(pebble => -255.0 < pebble.at.y < 340.0)

fn scatter_pebbles() -> List<Pebble> {
  var dice = random.new(7)
  List.filled_by(130, _ => Pebble {
    at: polar(360.0 * dice.float(), 385.0 + 300.0 * dice.float()),
    size: 1.5 + 7.0 * dice.float() * dice.float(),
    angle: dice.below(180),
  })
}

pub view Beach() {
  <g aria-hidden="true">
    for i, pebble in pebbles key i {
      <ellipse
        rx={pebble.size * 1.3}
        ry={pebble.size}
        fill={if i % 3 == 0 { "#fff6df" } else { "#d8bd8a" }}
        transform="translate({pebble.at.text()}) rotate({pebble.angle})"
      />
    }
    <g transform="translate(-335 275) rotate(14)"><Starfish/></g>
    <g transform="translate(470 -90) rotate(40) scale(0.6)"><Starfish/></g>
    <g transform="translate(300 305) rotate(-30)"><Scallop/></g>
    <g transform="translate(-400 -140) rotate(110) scale(0.75)"><Scallop/></g>
    <g transform="translate(385 320) rotate(-4)"><Wrack/></g>
    <g transform="translate(-450 210) rotate(-12) scale(0.8)"><Wrack/></g>
  </g>
}

view Starfish() {
  for arm in 0..5 {
    <g transform="rotate({72 * arm})">
      <path d="M-13 0Q-9-22-2-40q4-5 6 1Q8-20 13 0L0 6Z" fill="#ee9a52"/>
      for bump in 1..=3 { <circle cx="0.5" cy={-9 * bump} r="1.9" fill="#ffe9c4"/> }
    </g>
  }
}

view Scallop() {
  <g fill="#fff3e6" stroke="#dba78f" stroke-width="1.6" stroke-linejoin="round">
    <path d="M-10 20h20l-3-10h-14Z"/>
    <path d="M0 18-24-4Q-20-24 0-24T24-4Z"/>
    <path d="M0 18-16-17M0 18-6-23M0 18 6-23M0 18 16-17"/>
  </g>
}

view Wrack() {
  <g fill="none" stroke="#8ba055" stroke-width="7" stroke-linecap="round">
    <path d="M0 0q-12-35 0-62t-2-58M-4-28q-24-14-26-48M1-60q22-10 24-42"/>
    <path d="M-2-120v-3M-30-76v-3M25-102v-3" stroke="#a9b862" stroke-width="13"/>
  </g>
}
