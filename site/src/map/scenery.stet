// The parts of the picture that take no part in trade.
import ../rules/season { Season }
import ../rules/town { Home }
import ./buildings { Hut }
import ./layout { Point, height, point_of, site_of, width }

const west_shore = "M-9 -9 H397 Q380 40 335 58 Q300 92 230 90 Q150 96 112 128 Q60 150 -9 146 Z"
const east_shore = "M1009 -9 H623 Q640 42 682 60 Q715 94 785 90 Q860 92 900 130 Q940 168 1009 172 Z"

// Each of these has a position and a size.
const trees = [
  (18.0, 196.0, 1.1), (8.0, 300.0, 0.9), (30.0, 168.0, 0.8), (985.0, 280.0, 1.2),
  (962.0, 232.0, 0.9), (992.0, 222.0, 0.8), (982.0, 415.0, 1.0), (940.0, 428.0, 0.7),
]

const palms = [
  (36.0, 92.0, 1.0), (82.0, 70.0, 1.15), (124.0, 88.0, 0.85), (338.0, 44.0, 0.8),
  (672.0, 44.0, 0.8), (888.0, 76.0, 1.1), (932.0, 104.0, 0.9), (968.0, 78.0, 1.15),
]

const huts = [
  (408.0, 246.0, 0.55), (372.0, 226.0, 0.42), (585.0, 250.0, 0.55), (624.0, 236.0, 0.42),
  (268.0, 292.0, 0.55), (752.0, 304.0, 0.52), (300.0, 440.0, 0.58), (342.0, 402.0, 0.45),
  (700.0, 440.0, 0.58), (658.0, 398.0, 0.45), (388.0, 118.0, 0.45), (622.0, 120.0, 0.45),
  (394.0, 562.0, 0.45), (612.0, 562.0, 0.45),
]

const pens = [
  (46.0, 510.0, 1.0), (316.0, 622.0, 1.2), (690.0, 622.0, 1.2), (880.0, 478.0, 0.9),
  (966.0, 520.0, 0.8),
]

fn placing(place: (F64, F64, F64)) -> Text { "translate({place.0} {place.1}) scale({place.2})" }

pub view Scenery(season: Season) {
  live channels = season.lake().channels.map(it => "M{it.from.x} {it.from.y}L{it.to.x} {it.to.y}")

  <defs>
    <radialGradient id="depth" r="0.75">
      <stop class="shallow" offset="0.1"/>
      <stop class="deep" offset="1"/>
    </radialGradient>
    <pattern id="ripples" width="170" height="96" patternUnits="userSpaceOnUse">
      <path class="ripple" d="M14 20 q6 -4 12 0 t12 0 M104 66 q6 -4 12 0 t12 0 t12 0 M126 12 h14"/>
    </pattern>
  </defs>
  <rect fill="url(#depth)" width={width} height={height}/>
  <rect fill="url(#ripples)" width={width} height={height}/>
  <path class="channels" d={@channels.join("")}/>
  <path class="surf" d="{west_shore} {east_shore}"/>
  <path class="shore" d="{west_shore} {east_shore}"/>
  for i, place in palms key i { <g transform={placing(place)}><Palm/></g> }
  for i, place in trees key i { <g transform={placing(place)}><Mangrove/></g> }
  for i, place in pens key i { <g transform={placing(place)}><FishPen/></g> }
  for i, place in huts key i {
    <g class="neighbor" transform={placing(place)}><Hut is_tin={i % 3 == 1}/></g>
  }
  for spot in season.choked_spots() { <Hyacinth at={point_of(spot)}/> }
  for home in Home.all { <Boardwalk home={home}/> }
}

// It leads from a house to the spot where canoes call.
view Boardwalk(home: Home) {
  live start = site_of(:home(home)).moved(0.0, -10.0)
  live end = @start.toward(point_of(home.spot), 0.82)

  <path class="boardwalk" d="M{@start.x} {@start.y} L{@end.x} {@end.y}"/>
  <path class="planks" d="M{@start.x} {@start.y} L{@end.x} {@end.y}"/>
}

view Palm() {
  <path class="trunk" d="M0 0 Q5 -20 1 -40"/>
  <path
    class="leaves"
    d="M1 -40 q-16 -12 -27 4 q14 -7 27 -4 q-18 0 -20 17 q8 -13 20 -17 q15 -13 28 2 q-15 -5 -28 -2 q19 0 21 16 q-9 -12 -21 -16 q-9 -15 -18 -15 q10 5 18 15 q7 -17 17 -16 q-10 6 -17 16"
  />
}

view Mangrove() {
  <path
    class="roots"
    d="M0 -22 V-12 M-14 2 Q-12 -12 0 -12 Q12 -12 14 2 M-6 3 Q-5 -8 0 -12 Q5 -8 6 3"
  />
  <ellipse class="leaves" cy="-30" rx="27" ry="15"/>
  <ellipse class="leaves sunlit" cx="-5" cy="-38" rx="17" ry="11"/>
}

// An acadja is a ring of branches, stuck in the lake's bed, in which fish shelter and breed.
view FishPen() {
  <ellipse class="pen" rx="38" ry="15"/>
  for stick in 0..22 {
    angle = F64(stick) * 0.2856
    <path
      class="stick"
      d="M{38.0 * angle.cos()} {15.0 * angle.sin()} l{stick % 3 - 1} -{9 + stick % 4}"
    />
  }
}

view Hyacinth(at: Point) {
  <g class="hyacinth" transform={at.translation()}>
    // Each plant is a golden angle round from the last, which packs them into a natural mat.
    for plant in 0..42 {
      (angle, reach) = (F64(plant) * 2.4, F64(plant).sqrt())
      (x, y) = (7.0 * reach * angle.cos(), 5.0 * reach * angle.sin())
      <ellipse class="leaves" class.sunlit={plant % 2 == 0} cx={x} cy={y} rx="8" ry="5.5"/>
      if plant % 4 == 1 { <circle class="flower" cx={x} cy={y - 4.0} r="2.6"/> }
    }
  </g>
}
