import ./board { crab_ids, side_of }
import ./pools { Pool }
import ./views/beach { Beach }
import ./views/boxer { Boxer }
import ./views/shore { Shore }

var game = Pool.narrows.opening()

view Page() {
  <main class="light">
    <svg viewBox="-390 -360 780 720" role="group" aria-label="The tide pool">
      <Beach/>
      <Shore round={@game.round} rocks={@game.board.rocks}/>
      for id in crab_ids {
        <g id="crab-{id}"><Boxer crab={@game.board.crabs[id]} side={side_of(id)}/></g>
      }
    </svg>
  </main>
}
