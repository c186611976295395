import icons { Icon }
import ./bout { Bout }
import ./keys
import ./presses
import ./saved { Saved }
import ./session
import ./views/arena { Arena }
import ./views/briefing { Briefing }
import ./views/gauges { Commentary, Score, TideGauge }
import ./views/hold { Controls }
import ./views/new_bout { NewBout }
import ./views/orders { Caption, Orders, Status }
import ./views/plans { Plans }
import ./views/result { LessonResult, Result }
import ./views/rules { Rules }

// Apart from replaying a save, the page makes no play without checking whose turn it is.
claim never uses Bout.play except [Bout.play_for_person, Bout.play_for_computer, Saved.replayed]

type Sheet = new_bout | rules

var sheet: Sheet? = none

view Page() {
  <main class="dark" on.keydown={keys.press(event)} on.pointerup={presses.on_page_lift()}>
    <div id="stage" class="stage">
      <header>
        <h1>"Pompoms " <span>"at Low Tide"</span></h1>
        <TideGauge kind={session.game.kind} round={session.game.round}/>
      </header>
      <div class="arena"><Arena/></div>
      <Caption/>
      if session.bout.setup is :lesson(lesson) {
        <LessonResult lesson={lesson}/>
      } else {
        <Result on.new_bout={@sheet = :new_bout}/>
      }
    </div>
    <aside aria-label="Ringside">
      if session.bout.setup is :lesson(lesson) {
        <Briefing lesson={lesson}/>
      } else {
        <Score bout={session.bout}/>
      }
      <Status/>
      <Controls>
        <Orders/>
        if session.bout.history.is_empty() and session.bout.setup is not :lesson(_) {
          <button class="primary" on.click={session.start(:lesson(:bigger))}>
            <Icon name={icons.graduation_cap}/>"New here? Learn in two minutes"
          </button>
        }
        <Plans/>
      </Controls>
      <Commentary kind={session.game.kind} history={session.bout.history}/>
      <footer>
        <button class="ghost" on.click={@sheet = :new_bout}>
          <Icon name={icons.swords}/>"New bout"
        </button>
        <button class="ghost" on.click={session.start(:lesson(:bigger))}>
          <Icon name={icons.graduation_cap}/>"Lessons"
        </button>
        <button class="ghost" on.click={@sheet = :rules}>
          <Icon name={icons.book_open}/>"Rules"
        </button>
      </footer>
    </aside>
    if @sheet == :new_bout { <NewBout on.close={@sheet = none}/> }
    if @sheet == :rules { <Rules on.close={@sheet = none}/> }
  </main>
}
