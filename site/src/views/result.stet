// The card that ends a bout.
import ../board { Side }
import ../claws { Claws, whole }
import ../crab { Crab }
import ../hex { Cell }
import ../session
import ../words
import ./boxer { Boxer }

const cheerleader = Crab {
  cell: Cell(0, 0),
  facing: 0,
  claws: Claws { left: whole(5), right: whole(4) },
}

pub view Result(on.new_bout) {
  winner = session.game.winner() else return

  <Card side={winner} title={words.verdict(session.bout.setup, winner)}>
    <p>{words.summary(session.bout, winner)}</p>
    <div class="row">
      <button class="primary" on.click={session.start(session.bout.setup)}>"Rematch"</button>
      <button on.click={on.new_bout()}>"Change rival or pool"</button>
    </div>
  </Card>
}

view Card(side: Side, title: Str, children: view()) {
  <section class="result">
    <svg viewBox="-62 -62 124 116" aria-hidden="true"><Boxer crab={cheerleader} side={side}/></svg>
    <div>
      <h2>{title}</h2>
      children()
    </div>
  </section>
}
