import ./views/arena { Arena }
import ./views/orders { Caption, Orders, Status }

view Page() {
  <main class="dark">
    <div class="stage">
      <header>
        <h1>"Pompoms " <span>"at Low Tide"</span></h1>
      </header>
      <div class="arena"><Arena/></div>
      <Caption/>
    </div>
    <aside aria-label="Ringside">
      <Status/>
      <Orders/>
    </aside>
  </main>
}
