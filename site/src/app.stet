import icons { Icon }
import ./chart { Chart }
import ./coach { ClutchWarning, Coach, Score }
import ./controls { ClutchButton, Finish, PaceSwitch }
import ./movement { Movement }
import ./overlays { Overlays }
import ./play

view Page() {
  <div class="game dark" on.keydown={controls.key_down(event)} on.keyup={controls.key_up(event)}>
    <header class="masthead">
      <h1><Icon name={icons.droplet}/>"One Drop of Oil"</h1>
      <button class="ghost" on.click={play.start_over()}>
        <Icon name={icons.rotate_ccw}/>"Start over"
      </button>
      <button class="ghost" on.click={overlays.open(:shelf)}>
        <Icon name={icons.clock}/>"Clocks"
      </button>
    </header>
    <main>
      <hgroup class="title">
        <h2>{play.clock.name}</h2>
        <p>"{play.clock.story} " <ClutchWarning clutch={play.clock.clutch}/></p>
      </hgroup>
      <div class="stage"><Movement/></div>
      <div class="panel">
        <Chart/>
        <div class="console">
          <Coach/>
          if play.status == :oiled { <Finish/> } else { <ClutchButton/> }
        </div>
      </div>
      <div class="bench"><Score/><PaceSwitch/></div>
    </main>
    <Overlays/>
  </div>
}
