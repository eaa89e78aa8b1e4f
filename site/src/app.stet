import icons { Icon }
import ./chart { Chart }
import ./chooser { Chooser }
import ./clutch_button { ClutchButton }
import ./coach { ClutchWarning, Coach, Score }
import ./controls { Finish, PaceSwitch }
import ./double_clicks
import ./game { Game }
import ./movement { Movement }
import ./overlays { Overlays }
import ./play
import ./toolbar { Toolbar }

// Nothing presses the clutch but its own button and the Space key.
claim never uses Game.press except [ClutchButton, clutch_button.key_down]

fn key_down(event: KeyEvent) {
  clutch_button.key_down(event)
  chooser.key_down(event)
  toolbar.key_down(event)
}

view Page() {
  <double_clicks.Watched
    class="game dark"
    on.keydown={key_down(event)}
    on.keyup={clutch_button.key_up(event)}
  >
    <header class="masthead">
      <h1><Icon name={icons.droplet}/>"One Drop of Oil"</h1>
      <Toolbar/>
    </header>
    <main class.has-choice={play.has_choice}>
      <hgroup class="title">
        <h2>{play.clock.name}</h2>
        <p>
          <span class="story">"{play.clock.story} "</span>
          if not play.has_choice { <ClutchWarning limits={play.clock.clutches[0]}/> }
        </p>
      </hgroup>
      <div class="stage"><Movement/></div>
      if play.has_choice { <Chooser/> }
      <div class="panel">
        <Chart/>
        <div class="console">
          <Coach/>
          if play.status == :oiled { <Finish/> } else { <ClutchButton/> }
        </div>
      </div>
      <div class="bench"><Score/><PaceSwitch/></div>
    </main>
    <Overlays/>
  </double_clicks.Watched>
}
