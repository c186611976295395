// A boxer crab, seen from above. It's drawn facing north, and then turned.
import ../board { Side }
import ../claws { Claw }
import ../crab { Crab }
import ./geometry { Point, center, nearest_angle, polar }
import ./pompom { Pompom }

// An anemone that appears in a claw flies there from `origin`.
pub view Boxer(crab: Crab, side: Side, name: Str = "", origin: Point? = none) {
  var angle = 60 * crab.facing

  task turn_the_short_way {
    restart on crab.facing

    @angle = nearest_angle(@angle, crab.facing)
  }

  at = center(crab.cell)

  <g class="boxer side-{side.name}" style.transform="translate({at.x}px, {at.y}px)">
    <g class="turned" class.out={crab.is_out()} style.transform="rotate({@angle}deg)">
      <ellipse class="shadow" cy="8" rx="36" ry="28"/>
      if crab.claws.left is not none { <path class="guard left" d={guarded_edges(-1.0)}/> }
      if crab.claws.right is not none { <path class="guard right" d={guarded_edges(1.0)}/> }

      // A new key starts the legs' animation again.
      <g key="{at.text()} {crab.facing}">
        <Limbs/>
        <g transform="scale(-1 1)"><Limbs/></g>
      </g>
      <g class="shell"><Shell/></g>
      for claw in Claw.all {
        if crab.claws.get(claw) is some(anemone) {
          tip = claw_tip(crab, claw)
          from = origin else tip
          <g class="claw-{claw.name}" transform="translate({grip(claw, 0).text()})">
            <g class="upright" style.transform="rotate({-@angle}deg)">
              <g
                class="arriving"
                style.--from-x="{from.x - tip.x}px"
                style.--from-y="{from.y - tip.y}px"
              >
                <Pompom anemone={anemone}/>
              </g>
            </g>
          </g>
        }
      }
    </g>
    if not crab.is_out() {
      <text class="name" y={if 2 <= crab.facing <= 4 { -43 } else { 52 }}>
        {name}
      </text>
    }
  </g>
}

// The two edges of the cell that a claw covers. `hand` is -1 for the left, and 1 for the right.
fn guarded_edges(hand: F64) -> Text {
  "M" + [4.0, 60.0, 120.0].map(angle => polar(hand * angle, 53.0).text()).join("L")
}

pub fn claw_tip(crab: Crab, claw: Claw) -> Point {
  (at, offset) = (center(crab.cell), grip(claw, crab.facing))
  Point { x: at.x + offset.x, y: at.y + offset.y }
}

// Where a claw holds its anemone, from the middle of the crab.
fn grip(claw: Claw, facing: Int) -> Point {
  polar(60.0 * F64(facing) + if claw == :left { -50.0 } else { 50.0 }, 32.0)
}

// The legs and the claw on the right.
view Limbs() {
  // A press between two limbs is still on the crab.
  <path fill="transparent" d="M16 3 29-5 40 12 37 24 28 34 12 11Z"/>
  for leg in 0..3 {
    <g transform="translate(12 11) rotate({26 * leg - 12})">
      <g class="leg" style.animation-delay="{-60 * leg}ms">
        <path class="limb-edge" d="M0 0 17-2 27 7"/>
        <path class="limb" d="M0 0 17-2 27 7"/>
        <path class="bands" d="M0 0 17-2 27 7"/>
      </g>
    </g>
  }
  <path class="limb-edge" d="M16 3 29-5 26-16"/>
  <path class="limb" d="M16 3 29-5 26-16"/>
  <path class="plate" d="M26-12q-11-4-7-18l6 9 5-10q7 13-4 19Z"/>
}

view Shell() {
  <path class="plate" d="M-14-7Q0-12 14-7L22 3Q21 18 11 25H-11Q-21 18-22 3Z"/>
  <path
    class="mosaic"
    d="M0 0 7 5 4 13H-4L-7 5ZM11-2 18 4 13 9ZM-11-2-18 4-13 9ZM8 15 15 13 9 22 3 20ZM-8 15-15 13-9 22-3 20Z"
  />
  for x in [-6, 6] {
    <circle class="eye" cx={x} cy="-10" r="4.6"/>
    <circle class="pupil" cx={x} cy="-11.3" r="2.3"/>
  }
}
