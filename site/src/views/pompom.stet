// An anemone. Its color tells its full size, so both halves of a split keep their parent's.
import ../claws { Anemone }
import ./geometry { polar, sine }

pub view Pompom(anemone: Anemone) {
  <g class="pompom kind-{anemone.full_size}">
    <g class="bloom" style.transform="scale({0.5 + 0.115 * F64(anemone.size)})">
      <g class="sway">
        <path class="edge" d={tentacles(17, 19.0)}/>
        <path class="outer" d={tentacles(17, 19.0)}/>
      </g>
      <path class="inner" d={tentacles(11, 13.0)}/>
    </g>
    <circle r="9"/>
    <text y="5.8">"{anemone.size}"</text>
  </g>
}

fn tentacles(count: Int, length: F64) -> Text {
  List
    .filled_by(count, i => {
      angle = 360.0 * F64(i) / F64(count)
      reach = length * (1.0 + 0.1 * sine(137.0 * F64(i)))
      "M0 0Q{polar(angle, reach * 0.7).text()} {polar(angle + 13.0, reach).text()}"
    })
    .join("")
}
