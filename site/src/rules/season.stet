// The four months that there are to play. Each sets the town a different problem.
import ./goods { Good }
import ./lake { Lake, Spot, all_channels }
import ./town

pub table Season | label: Str {
  calm           | "Calm water"
  hyacinth       | "Hyacinth"
  harmattan      | "Harmattan"
  low_water      | "Low water"
}

pub table Season.story(self) -> Str {
  :calm      => "Every channel is open, and the town makes a little more than it uses."
  :hyacinth  => "Water hyacinth has choked the outer creeks, so canoes must go by the middle of the lake."
  :harmattan => "The nights are cold. Everyone burns twice the firewood, and twice as much is cut."
  :low_water => "Paddling is hard, so a round has three stops at most. Canoes must pass goods on."
}

// The most stops in a round, counting the Floating Market. It's none if any number will do.
pub fn Season.most_stops(self) -> Size? {
  if self == :low_water { 3 } else { none }
}

pub fn Season.allows_round(self, stops: Int) -> Bool { stops <= (@most_stops() else return true) }

// The spots that no canoe can pass.
pub fn Season.choked_spots(self) -> List<Spot> {
  if self != :hyacinth { return [] }
  [:west_shallows, :east_shallows, :east_creek, :pens_creek, :reed_creek]
}

pub fn Season.lake(self) -> Lake {
  choked = @choked_spots()
  Lake { channels: all_channels.filter(it => not choked.has(it.from) and not choked.has(it.to)) }
}

// How many times the usual amount of a good is made and used.
pub fn Season.scale(self, good: Good) -> Size {
  if self == :harmattan and good == :firewood { 2 } else { 1 }
}

expect Season.calm.lake().way(:mill_jetty, :school_jetty).size == 2
expect Season.hyacinth.lake().way(:mill_jetty, :school_jetty).size == 5

test "no season cuts a jetty off from the market" {
  lake = each(Season.all).lake()
  for home in town.Home.all { expect lake.way(:market, home.spot).last() == home.spot }
}
