// The shelf from which a clock is chosen, and the drops that each has earned.
import icons { Icon }
import ./clocks { Clock }
import ./layout
import ./play
import ./records

pub view Shelf(on.choose: Clock) {
  live at_par = clocks.all.count(clock => records.best(clock) == clock.par())

  <p class="summary">
    "{@at_par} of {clocks.all.size} oiled in par. Par earns three drops, and one slip more earns two."
  </p>
  <ul class="shelf">
    for clock in clocks.all key clock.name {
      <li><Tile clock={clock} on.choose={on.choose(clock)}/></li>
    }
  </ul>
}

view Tile(clock: Clock, on.choose) {
  live best = records.best(clock)
  live par = clock.par()
  live record = if @best is some(slips) { "Par {@par}, best {slips}" } else { "Par {@par}" }

  <button
    class="plain tile"
    class.oiled={@best is not none}
    aria-label={clock.name}
    aria-description={@record}
    aria-current={clock.name == play.clock.name}
    on.click={on.choose()}
  >
    <Thumbnail clock={clock}/>
    <strong>{clock.name}</strong>
    <small>{@record}</small>
    <Drops slips={@best} par={@par}/>
  </button>
}

pub view Thumbnail(clock: Clock) {
  live wheels = layout.place(clock.gears())

  <svg class="thumbnail" viewBox={layout.view_box(@wheels, 4.0)} aria-hidden="true">
    for i, wheel in @wheels key i {
      <g transform="translate({wheel.center.svg()}) rotate({wheel.start})">
        // Each dash of this circle is a tooth.
        <circle class="cogs" r={wheel.radius()} pathLength={wheel.teeth}/>
        <circle r={wheel.root_radius() - 5.0}/>
        <circle r="7"/>
      </g>
    }
  </svg>
}

fn drops_earned(slips: Size?, par: Int) -> Int {
  over = (slips else return 0) - par
  if over <= 0 { 3 } else if over == 1 { 2 } else { 1 }
}

pub view Drops(slips: Size?, par: Int) {
  live earned = drops_earned(slips, par)

  <span class="drops" role="img" aria-label="{@earned} of 3 drops">
    for i in 0..3 {
      <span class.earned={i < @earned}><Icon name={icons.droplet}/></span>
    }
  </span>
}
