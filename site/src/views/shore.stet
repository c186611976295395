// The ground that the crabs stand on: the pool, its cells and its rocks.
import ../hex { Cell }
import ../kind { Kind }
import ../tide
import ./geometry { center, hexagon, puddle, row_height }

const full_radius = 322.0

pub view Shore(kind: Kind, round: Int, rocks: [Cell]) {
  <g aria-hidden="true">
    <path class="damp" d={puddle(full_radius + 24.0, 140.0)}/>
    <path class="bed" d={puddle(full_radius, 0.0)}/>
    for ring in 0..hex.shore_radius {
      <path class="tidemark" d={puddle(pool_radius(ring), 0.0)}/>
    }
    <Water scale={pool_radius(tide.waterline(kind, round)) / full_radius}/>
    for i, cell in hex.cells key i {
      <path
        class="cell"
        class.wet={tide.is_wet(cell, kind, round)}
        class.ebbing={tide.is_wet(cell, kind, round) and not tide.is_wet(cell, kind, round + 1)}
        d={hexagon(53.0)}
        transform="translate({center(cell).text()})"
      />
    }
    for i, cell in rocks key i { <Rock cell={cell} angle={160 * i}/> }
  </g>
}

fn pool_radius(waterline: Int) -> F64 {
  if waterline < 0 { 0.0 } else { full_radius - row_height * F64(hex.shore_radius - waterline) }
}

view Water(scale: F64) {
  <g class="water" style.transform="scale({scale})">
    <path class="foam" d={puddle(full_radius + 7.0, 70.0)}/>
    <path class="shallows" d={puddle(full_radius, 0.0)}/>
    for depth in 1..=5 {
      <path class="depth" d={puddle(full_radius - 52.0 * F64(depth) + 26.0, 77.0 * F64(depth))}/>
    }
    for ripple in 1..=3 {
      <path
        class="ripple"
        d={puddle(92.0 * F64(ripple), 50.0 * F64(ripple))}
        style.animation-delay="{-3 * ripple}s"
      />
    }
  </g>
}

view Rock(cell: Cell, angle: Int) {
  <g class="rock" transform="translate({center(cell).text()})">
    <ellipse cx="4" cy="8" rx="47" ry="44" fill="#12343b" opacity="0.22"/>
    <g transform="rotate({angle})" stroke-linejoin="round" stroke-width="12">
      <path d="M-38-8-22-34 12-38 37-16 38 14 14 37-24 31Z" fill="#5f6a6e" stroke="#5f6a6e"/>
      <path d="M-27-8-16-26 10-29 26-12 19 12-12 17Z" fill="#879294" stroke="#879294"/>
      <path d="M-14-10-8-18 8-19 10-8Z" fill="#a3adac" stroke="#a3adac"/>
      <path d="M-33 22q14 14 34 14" fill="none" stroke="#5c8f4e" stroke-linecap="round"/>
      <g fill="#5f6a6e" stroke="#ece5d3" stroke-width="3">
        <circle cx="22" cy="18" r="4"/>
        <circle cx="31" cy="7" r="3"/>
        <circle cx="12" cy="25" r="2.5"/>
      </g>
    </g>
  </g>
}
