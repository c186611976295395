import icons { Icon }
import ./session
import ./views/arena { Arena }
import ./views/gauges { Commentary, Score, TideGauge }
import ./views/new_bout { NewBout }
import ./views/orders { Caption, Orders, Status }
import ./views/plans { Plans }
import ./views/result { Result }

type Sheet = new_bout

var sheet: Sheet? = none

view Page() {
  <main class="dark">
    <div class="stage">
      <header>
        <h1>"Pompoms " <span>"at Low Tide"</span></h1>
        <TideGauge round={session.game.round}/>
      </header>
      <div class="arena"><Arena/></div>
      <Caption/>
      <Result on.new_bout={@sheet = :new_bout}/>
    </div>
    <aside aria-label="Ringside">
      <Score bout={session.bout}/>
      <Status/>
      <Orders/>
      <Plans/>
      <Commentary history={session.bout.history}/>
      <footer>
        <button class="ghost" on.click={@sheet = :new_bout}>
          <Icon name={icons.swords}/>"New bout"
        </button>
      </footer>
    </aside>
    if @sheet == :new_bout { <NewBout on.close={@sheet = none}/> }
  </main>
}
