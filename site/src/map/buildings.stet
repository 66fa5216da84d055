// The town's buildings. Each is drawn with the middle of its waterline at the origin.
import ../art { GoodShape }
import ../rules/town { Home }

pub view Hut(is_tin: Bool = false, wall: Literal = "#c99a5b") {
  <ellipse class="shadow" cy="1" rx="40" ry="5"/>
  <path
    class="stilts"
    d="M-26 -18 V1 M-10 -18 V3 M10 -18 V3 M26 -18 V1 M-26 -14 L-10 -3 M26 -14 L10 -3"
  />
  <rect fill={wall} x="-26" y="-42" width="52" height="25"/>
  <path class="slats" d="M-19 -42 v25 M-12 -42 v25 M5 -42 v25 M12 -42 v25 M19 -42 v25"/>
  <rect class="opening" x="-10" y="-36" width="11" height="19"/>
  <rect class="opening" x="9" y="-35" width="10" height="8"/>
  <rect class="deck" x="-33" y="-18" width="66" height="4" rx="1"/>
  if is_tin {
    <path class="tin" d="M-35 -40 L-24 -59 H24 L35 -40 Z"/>
    <path class="slats" d="M-21 -40 l6 -19 M-7 -40 l2 -19 M7 -40 l-2 -19 M21 -40 l-6 -19"/>
  } else {
    <path class="thatch" d="M-37 -38 Q-24 -50 -15 -65 H15 Q24 -50 37 -38 Q0 -42 -37 -38 Z"/>
    <path class="slats" d="M-22 -41 l11 -19 M-8 -42 l4 -19 M8 -42 l-4 -19 M22 -41 l-11 -19"/>
  }
}

pub view Building(home: Home) {
  match home {
    :school => {
      <path class="stilts" d="M-44 0 V-68"/>
      <path fill="#1f8f55" d="M-44 -68 h8 v13 h-8 Z"/>
      <path fill="#f6c945" d="M-36 -68 h12 v6.5 h-12 Z"/>
      <path fill="#d8402f" d="M-36 -61.5 h12 v6.5 h-12 Z"/>
      <Hut is_tin wall="#f0d98c"/>
    }
    :guesthouse => {
      <g transform="translate(-38 -3) scale(0.66)"><Hut wall="#efe6d2"/></g>
      <Hut wall="#df7b5c"/>
    }
    :old_quarter => {
      <g transform="translate(-38 -8) scale(0.7)"><Hut wall="#a8804e"/></g>
      <g transform="translate(34 -6) scale(0.62)"><Hut wall="#a8804e"/></g>
      <Hut wall="#b58a52"/>
    }
    :mill | :gari => <Hut is_tin wall="#efe6d2"/>
    :reed_end | :far_pens => <Hut wall="#6fa8c9"/>
    :woodyard | :mangrove => <Hut/>
  }
  if home.makes is some(good) {
    <g transform="translate(-44 -14)">
      <circle class="trade-sign" r="14"/>
      <GoodShape good={good}/>
    </g>
  }
}

pub view MarketStalls() {
  <ellipse class="shadow" cy="-2" rx="56" ry="6"/>
  <Stall x={-34} cloth="#e2603f"/>
  <Stall x={34} cloth="#4467b8"/>
  <Stall x={0} cloth="#f6c945"/>
  <rect class="deck" x="-54" y="-8" width="108" height="6" rx="3"/>
}

view Stall(x: Int, cloth: Literal) {
  <g transform="translate({x} -7)">
    <path class="stilts" d="M0 0 V-22"/>
    <path fill={cloth} d="M-20 -19 Q0 -44 20 -19 Z"/>
    <path class="stripe" d="M-7 -19 Q0 -44 7 -19 Z"/>
    <path class="thatch" d="M-14 -7 h11 l-2 7 h-7 Z M3 -7 h11 l-2 7 h-7 Z"/>
  </g>
}
