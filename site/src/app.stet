import ./pools { Pool }
import ./views/beach { Beach }
import ./views/shore { Shore }

var game = Pool.narrows.opening()

view Page() {
  <main class="light">
    <svg viewBox="-390 -360 780 720" role="group" aria-label="The tide pool">
      <Beach/>
      <Shore round={@game.round} rocks={@game.board.rocks}/>
    </svg>
  </main>
}
