// The card that ends a bout.
import ../board { Side }
import ../claws { Claws, whole }
import ../crab { Crab }
import ../hex { Cell }
import ../lessons { Lesson }
import ../session
import ../words
import ./boxer { Boxer }

const cheerleader = Crab {
  cell: Cell(0, 0),
  facing: 0,
  claws: Claws { left: whole(5), right: whole(4) },
}

pub view LessonResult(lesson: Lesson) {
  if session.can_play { return }

  if lesson.shortfall(session.bout.plays(), session.game) is some(reason) {
    <Card side={:indigo} title="Not quite">
      <p>{words.shortfall(session.game.board, reason)}</p>
      <button class="primary" on.click={session.start(:lesson(lesson))}>"Try again"</button>
    </Card>
  } else if lesson.next() is some(next) {
    <Card side={:coral} title="That’s it!">
      <p>"Up next: {next.title}."</p>
      <button class="primary" on.click={session.start(:lesson(next))}>"Next lesson"</button>
    </Card>
  } else {
    <Card side={:coral} title="You’re ready">
      <p>"That’s every trick in the pool."</p>
      <button class="primary" on.click={session.leave_lessons()}>"Play a bout"</button>
    </Card>
  }
}

pub view Result(on.new_bout) {
  winner = session.game.winner() else return

  <Card side={winner} title={words.verdict(session.bout, winner)}>
    <p>{words.summary(session.bout, winner)}</p>
    <div class="row">
      <button class="primary" on.click={session.start(session.bout.setup)}>"Rematch"</button>
      <button on.click={on.new_bout()}>"Change rival or pool"</button>
    </div>
  </Card>
}

view Card(side: Side, title: Str, children: view()) {
  var is_due = false

  // This lets the last play be seen. A delay in CSS would leave unseen buttons over the pool.
  task wait_for_last_play {
    await sleep(700ms)
    @is_due = true
  }

  if not @is_due { return }

  <section class="result">
    <svg viewBox="-62 -62 124 116" aria-hidden="true"><Boxer crab={cheerleader} side={side}/></svg>
    <div>
      <h2>{title}</h2>
      children()
    </div>
  </section>
}
