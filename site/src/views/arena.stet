// The whole picture, from the sand up.
import ../board { Board, CrabId, crab_ids, side_of }
import ../session
import ../words
import ./beach { Beach }
import ./boxer { Boxer }
import ./effects { Effects, origin_of_gain }
import ./geometry { center, hexagon }
import ./pressable { Layers, Pressable }
import ./route { Alarm, Route }
import ./shore { Shore }
import ./targets { Reaches, Targets }

pub view Arena() {
  board = session.game.board

  <svg viewBox="-385 -355 770 710" role="group" aria-label="The tide pool" tabindex="-1">
    <Beach/>
    <Shore kind={session.game.kind} round={session.game.round} rocks={board.rocks}/>
    <Layers>
      for id in crab_ids {
        if not board.crabs[id].is_out() { <Spot id={id}/> }
      }
      <Reaches/>
      <Figures board={board}/>
      <Targets/>
    </Layers>
    if session.bout.history.last() is some(entry) {
      <g aria-hidden="true" key={session.bout.history.size}><Effects entry={entry}/></g>
    }
  </svg>
}

view Figures(board: Board) {
  <g aria-hidden="true">
    if session.traced is some(raid) {
      <Route raid={raid} goal={board.crabs[raid.victim].cell}/>
    }
    for id in crab_ids { <Figure id={id}/> }
    if session.previewed is some(move) and board.after(move) is some(next) {
      <g class="preview" key={words.order(board, move)}>
        <Boxer crab={next.crabs[move.crab]} side={side_of(move.crab)}/>
      </g>
    }
    for id in crab_ids {
      if session.withering.has(id) or session.threats.any(raid => raid.victim == id) {
        <Alarm id={id} cell={board.crabs[id].cell}/>
      }
    }
  </g>
}

// A crab takes the presses on it, which select it, or rob it if that's on offer.
view Figure(id: CrabId) {
  theft = session.moves.first_where(move => move.step == :steal(id))

  <Pressable
    aim={if theft is some(move) { :move(move) } else { :select(id) }}
    id="crab-{id}"
    class="figure"
    class.active={theft is not none or session.ready_crabs.has(id)}
    class.faded={session.previewed?.crab == id}
  >
    <Boxer
      crab={session.game.board.crabs[id]}
      side={side_of(id)}
      name={words.name(id)}
      origin={
        if session.bout.history.last() is some(entry) { origin_of_gain(entry, id) } else { none }
      }
    />
  </Pressable>
}

// The cell under a crab, which is pressed to select it.
view Spot(id: CrabId) {
  is_ready = session.ready_crabs.has(id)

  <Pressable
    aim={:select(id)}
    id="spot-{id}"
    class="spot"
    class.hovered={pressable.hovered == id}
    transform="translate({center(session.game.board.crabs[id].cell).text()})"
    role="button"
    tabindex={if is_ready { 0 } else { -1 }}
    aria-label={words.portrait(session.game.board, id)}
    aria-disabled={not is_ready}
    aria-pressed={session.selected == id}
    on.keydown.enter={session.select(id)}
    on.keydown.space.prevent={session.select(id)}
  >
    <path d={hexagon(53.0)}/>
  </Pressable>
}
