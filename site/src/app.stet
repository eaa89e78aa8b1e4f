import icons { Icon }
import ./movement { Movement }
import ./play

view Page() {
  <div class="game dark">
    <header class="masthead">
      <h1><Icon name={icons.droplet}/>"One Drop of Oil"</h1>
    </header>
    <main>
      <hgroup class="title">
        <h2>{play.clock.name}</h2>
        <p>{play.clock.story}</p>
      </hgroup>
      <div class="stage"><Movement/></div>
    </main>
  </div>
}
