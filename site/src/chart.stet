// The ring chart. The clutch gear's teeth are on the inner ring and its neighbor's on the outer,
// with a wedge for each family. A thread joins every two teeth that will meet, and each tooth of a
// slip turns the outer ring by one wedge.
import ./families { family_count, neighbor_lead }
import ./game { whole }
import ./plane { line_through, polar, radians, ring_part }
import ./play
import ./train { Tooth }

const inner_radius = 96.0
const outer_radius = 176.0
const ring_width = 30.0

// The degrees that are left empty between two wedges.
const wedge_gap = 4.0

data Ring { gear: Int, teeth: Int, wedges: Int, radius: F64 }

fn Ring.wedge_angle(self) -> F64 { 360.0 / F64(@wedges) }
fn Ring.cells_per_wedge(self) -> Int { @teeth / @wedges }
fn Ring.cell_angle(self) -> F64 { (@wedge_angle() - wedge_gap) / F64(@cells_per_wedge()) }
fn Ring.label_size(self) -> F64 { min(13.0, 0.7 * @radius * radians(@cell_angle())) }

// The first wedge begins at the top.
fn Ring.wedge_start(self, wedge: Int) -> F64 {
  -90.0 + F64(wedge) * @wedge_angle() + wedge_gap / 2.0
}

fn Ring.cell_middle(self, wedge: Int, cell: Int) -> F64 {
  @wedge_start(wedge) + (F64(cell) + 0.5) * @cell_angle()
}

fn ring_of(gear: Int, radius: F64) -> Ring {
  wedges = family_count(play.train, play.clutch_gear)
  Ring { gear, teeth: play.train.gears[gear].teeth, wedges, radius }
}

live contact = play.train.contact(play.clutch_gear)
live inner = ring_of(@contact.pushed.gear, inner_radius)
live outer = ring_of(@contact.pusher.gear, outer_radius)

// How many wedges the outer ring has turned, with any part of a tooth that's slipping now.
fn outer_turn() -> F64 {
  slipped_so_far = F64(play.poses[@outer.gear].turned - play.poses[@inner.gear].turned) / F64(whole)
  lead = neighbor_lead(play.train, @inner.gear) % @outer.wedges
  F64(lead) + slipped_so_far - F64(play.train.slipped[@inner.gear])
}

pub view Chart() {
  live prospects = families.prospects(play.train, play.clutch_gear)
  live turn = outer_turn()
  live with_oil = @prospects.count(prospect => prospect != :dry)

  <figure class="chart">
    <div class="rings">
      <svg
        viewBox="-200 -200 400 400"
        role="img"
        aria-label="Ring chart: oil is in {@with_oil} of {@prospects.size} families"
      >
        for wedge, prospect in @prospects key wedge { <Wedge wedge={wedge} prospect={prospect}/> }
        if play.status != :lifted { <TouchingThread/> }
        <g id="outer-ring"><Cells ring={@outer} turn={@turn}/></g>
        <g id="inner-ring"><Cells ring={@inner} turn={0.0}/></g>
        <circle class="outer-trim" r={outer_radius + ring_width / 2.0 + 5.0}/>
        <circle class="inner-trim" r={inner_radius - ring_width / 2.0 - 5.0}/>
        if play.time_left > 0.0 { <Countdown/> }
        <text class="tally" y="-10">"{@with_oil} of {@prospects.size}"</text>
        <text class="tally-label" y="22">"families have oil"</text>
      </svg>
    </div>
    <figcaption>
      <span>"Teeth in the same wedge will meet."</span>
      <span class="key inner">"Clutch gear, {@inner.teeth}"</span>
      <span class="key outer">"Its neighbor, {@outer.teeth}"</span>
      <span class="key due">"Oil on its way"</span>
    </figcaption>
  </figure>
}

// This arc runs out as the next tooth is about to slip by.
view Countdown() {
  <circle
    class="countdown"
    r={inner_radius - ring_width / 2.0 - 11.0}
    transform="rotate(-90)"
    pathLength="1"
    stroke-dasharray="{play.time_left.to_fixed(3)} 1"
  />
}

view Wedge(wedge: Int, prospect: families.Prospect) {
  live from = @outer.wedge_start(wedge)
  live to = @from + @outer.wedge_angle() - wedge_gap
  live pairs = @inner.cells_per_wedge() * @outer.cells_per_wedge()

  <g class="wedge {prospect.name}">
    <path class="ground" d={ring_part(inner_radius, outer_radius, @from, @to)}/>
    <path class="threads" stroke-width={min(0.8, 5.0 / F64(@pairs).sqrt())} d={threads(wedge)}/>
  </g>
}

fn threads(wedge: Int) -> Text {
  var path = ""
  for inner_cell in 0..@inner.cells_per_wedge() {
    for outer_cell in 0..@outer.cells_per_wedge() {
      path.add(thread(wedge, inner_cell, outer_cell))
    }
  }

  path
}

// A thread curves round with the rings, since a straight one could cut across the inner ring.
fn thread(wedge: Int, inner_cell: Int, outer_cell: Int) -> Text {
  from = @inner.cell_middle(wedge, inner_cell)
  sweep = @outer.cell_middle(wedge, outer_cell) - from
  length = outer_radius - inner_radius - ring_width
  parts = List.filled_by(25, i => F64(i) / 24.0)
  line_through(
    parts.map(part => polar(inner_radius + ring_width / 2.0 + part * length, from + part * sweep))
  )
}

view TouchingThread() {
  wedges = @inner.wedges
  (pusher, pushed) = (@contact.pusher.number, @contact.pushed.number)

  <path class="touching-thread" d={thread(pushed % wedges, pushed / wedges, pusher / wedges)}/>
}

view Cells(ring: Ring, turn: F64) {
  live half = ring.cell_angle() / 2.0
  live shape =
    ring_part(ring.radius - ring_width / 2.0, ring.radius + ring_width / 2.0, -@half, @half)

  for number in 0..ring.teeth {
    angle = ring.cell_middle(number % ring.wedges, number / ring.wedges) - turn * ring.wedge_angle()
    <g
      class="cell"
      font-size={ring.label_size()}
      class.oily={play.train.oily.has(Tooth { gear: ring.gear, number })}
      data-number="{number + 1}"
    >
      <path d={@shape} transform="rotate({angle.to_fixed(2)})"/>
      <text transform="translate({polar(ring.radius, angle).svg()})">"{number + 1}"</text>
    </g>
  }
}
