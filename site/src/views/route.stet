// Raids, as they're drawn over the pool.
import ../board { CrabId, side_of }
import ../hex { Cell }
import ../planner { Raid }
import ./boxer { Boxer }
import ./geometry { center, hexagon }

// The thief's path, a ghost of it where it strikes, and a light under its victim.
pub view Route(raid: Raid, goal: Cell) {
  stance = raid.stance()
  path = "M" + raid.poses.map(pose => center(pose.cell).text()).join("L")

  <g class="route side-{side_of(raid.thief).name}">
    <path class="goal" d={hexagon(53.0)} transform="translate({center(goal).text()})"/>
    <path class="trail" d={path}/>
    <path class="tracks" d={path}/>
    <g class="stance" key={path}><Boxer crab={stance} side={side_of(raid.thief)}/></g>
  </g>
}

// Marks a crab that could be robbed next turn, or that the sun would take.
pub view Alarm(id: CrabId, cell: Cell) {
  <g id="alarm-{id}" class="alarm" transform="translate({center(cell).text()})">
    <circle r="11"/>
    <text y="6">"!"</text>
  </g>
}
