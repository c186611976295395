import ./session
import ./views/arena { Arena }
import ./views/gauges { Commentary, Score, TideGauge }
import ./views/orders { Caption, Orders, Status }
import ./views/plans { Plans }

view Page() {
  <main class="dark">
    <div class="stage">
      <header>
        <h1>"Pompoms " <span>"at Low Tide"</span></h1>
        <TideGauge round={session.game.round}/>
      </header>
      <div class="arena"><Arena/></div>
      <Caption/>
    </div>
    <aside aria-label="Ringside">
      <Score bout={session.bout}/>
      <Status/>
      <Orders/>
      <Plans/>
      <Commentary history={session.bout.history}/>
    </aside>
  </main>
}
