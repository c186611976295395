// The whole of the rules, on one sheet.
import widgets/dialog
import widgets/shortcuts
import ../claws { Claws, whole }
import ../crab { Crab }
import ../hex { Cell }
import ../keys
import ./boxer { Boxer }
import ./geometry { center, hexagon }

const model = Crab { cell: Cell(0, 0), facing: 0, claws: Claws { left: whole(4), right: whole(5) } }

pub view Rules(on.close) {
  <dialog.Dialog class="rules" aria-label="How to play" on.close={on.close()}>
    <header>
      <h2>"How to play"</h2>
      <button on.click={on.close()}>"Close"</button>
    </header>
    <div class="lead">
      <Arcs/>
      <div>
        <p>
          "Strip the other side of its anemones. A crab with none left burrows away, and a side that’s left empty-clawed loses."
        </p>
        <p>
          "Each claw holds one anemone, which covers two of the cells around the crab. Nothing covers its back."
        </p>
      </div>
    </div>
    <h3>"A turn is two moves, by any of your crabs"</h3>
    <dl class="moves">
      <dt>"Scuttle"</dt>
      <dd>"Walk one or two cells, straight to the left or the right."</dd>
      <dt>"Pivot"</dt>
      <dd>"Turn to face any corner of the cell."</dd>
      <dt>"Steal"</dt>
      <dd>
        "You need a free claw, and an anemone that faces a neighbor. If it’s bigger than the one facing back, you take that one. If nothing faces back, you take the biggest that the crab has."
      </dd>
      <dt>"Split"</dt>
      <dd>
        "Tear a lone anemone in half. Both sides are then guarded, but weakly, and no claw is free."
      </dd>
      <dt>"Drop"</dt>
      <dd>"Let one of two anemones go for good, to free a claw."</dd>
    </dl>
    <h3>"The tide is going out"</h3>
    <p>
      "As your turn ends, each of your anemones on dry sand shrinks by 1. In even rounds, each one in the water regrows by 1, up to 3 if it’s white, 4 if it’s pink and 5 if it’s gold."
    </p>
    <h3>"Two kinds of bout"</h3>
    <p>
      <b>"To the finish."</b>
      " The pool loses a ring every three rounds until it’s dry, and the bout goes on until a side is empty-clawed."
    </p>
    <p>
      <b>"To the bell."</b>
      " The pool loses a ring after round 2 and another after round 4, and the middle seven cells never dry. The bell rings once Indigo’s turn in round 12 has ended and the tide has acted on it. The greater total size wins. If that’s level, the side with more crabs left wins, and then Coral, since Indigo had the last move. A side that’s left empty-clawed still loses at once."
    </p>
    <h3>"Either side"</h3>
    <p>
      "Against the computer, you may take either side in New bout. Coral moves first, and Indigo second."
    </p>
    <h3>"Marks and keys"</h3>
    <p>
      "A red, dashed mark is a move that’s dangerous if your turn ends after it: the sun would take that crab’s last anemone, or a rival could rob that crab, or a rival could rob a teammate who is safe now. On a touch screen, the first tap on one says why, and a second makes the move. Tab and Enter reach every mark."
    </p>
    <shortcuts.Sheet commands={keys.commands}/>
  </dialog.Dialog>
}

view Arcs() {
  <svg viewBox="-150 -143 300 286" role="img" aria-label="The cells that each claw covers">
    for direction in hex.directions {
      arc = model.arc_toward(direction)
      <g transform="translate({center(model.cell.toward(direction)).text()})">
        <path class="arc-{arc.name}" d={hexagon(54.0)}/>
        <text y="6">{arc.name}</text>
      </g>
    }
    <path d={hexagon(54.0)} fill="#fffbe9"/>
    <Boxer crab={model} side={:coral}/>
  </svg>
}
