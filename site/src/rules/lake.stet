// The lake's channels. Each joins two spots, and takes an hour to paddle.

// Each spot's position is in the units of the map, which is 1000 wide.
pub table Spot   | x: F64 | y: F64 {
  market         | 500.0  | 350.0
  mill_jetty     | 270.0  | 168.0
  school_jetty   | 505.0  | 204.0
  gari_jetty     | 740.0  | 168.0
  woodyard_jetty | 190.0  | 240.0
  mangrove_jetty | 818.0  | 338.0
  old_jetty      | 192.0  | 390.0
  reed_jetty     | 255.0  | 550.0
  guest_jetty    | 500.0  | 492.0
  pens_jetty     | 765.0  | 558.0
  west_shallows  | 388.0  | 172.0
  east_shallows  | 622.0  | 176.0
  mill_reach     | 325.0  | 245.0
  school_lane    | 492.0  | 275.0
  gari_reach     | 688.0  | 248.0
  west_fork      | 395.0  | 315.0
  east_fork      | 610.0  | 312.0
  old_lane       | 292.0  | 350.0
  mangrove_lane  | 715.0  | 350.0
  wood_creek     | 208.0  | 315.0
  east_creek     | 805.0  | 245.0
  reed_creek     | 228.0  | 468.0
  pens_creek     | 780.0  | 448.0
  reed_fork      | 398.0  | 430.0
  pens_fork      | 602.0  | 428.0
  reed_lane      | 338.0  | 505.0
  pens_lane      | 672.0  | 508.0
}

pub data Channel { from: Spot, to: Spot }

pub fn Channel.joins(self, one: Spot, other: Spot) -> Bool {
  (@from == one and @to == other) or (@from == other and @to == one)
}

// The channels that lead from each of these spots to the next.
pub fn waterway(spots: [Spot]) -> List<Channel> {
  List.filled_by(spots.size - 1, i => Channel { from: spots[i], to: spots[i + 1] })
}

pub const all_channels = waterway([:market, :west_fork, :mill_reach, :mill_jetty])
  + waterway([:market, :school_lane, :school_jetty])
  + waterway([:market, :east_fork, :gari_reach, :gari_jetty])
  + waterway([:market, :reed_fork, :reed_lane, :reed_jetty])
  + waterway([:market, :pens_fork, :pens_lane, :pens_jetty])
  + waterway([:west_fork, :old_lane, :old_jetty])
  + waterway([:east_fork, :mangrove_lane, :mangrove_jetty])
  + waterway([:reed_fork, :guest_jetty, :pens_fork])
  + waterway([:mill_jetty, :west_shallows, :school_jetty, :east_shallows, :gari_jetty])
  + waterway([:gari_jetty, :east_creek, :mangrove_jetty, :pens_creek, :pens_jetty])
  + waterway([:mill_jetty, :woodyard_jetty, :wood_creek, :old_jetty, :reed_creek, :reed_jetty])

pub data Lake { channels: List<Channel> }

pub const open_lake = Lake { channels: all_channels }

fn Lake.neighbors(self, spot: Spot) -> List<Spot> {
  @channels.filter_map(channel => {
    if channel.from == spot { return channel.to }
    if channel.to == spot { channel.from } else { none }
  })
}

// The spots along a shortest way, ending with `to` and leaving out `from`.
pub fn Lake.way(self, from: Spot, to: Spot) -> List<Spot> {
  // The search spreads out from the far end, so that each spot learns its next step toward it.
  var next_step = Map<Spot, Spot>(), frontier = Deque<Spot>()
  next_step[to] = to
  frontier.push_back(to)
  while frontier.pop_front() is some(spot) {
    for neighbor in @neighbors(spot) {
      if next_step.has(neighbor) { continue }
      next_step[neighbor] = spot
      frontier.push_back(neighbor)
    }
  }

  var way = List<Spot>(), here = from
  while here != to {
    here = next_step.get(here) else panic("part of the lake is cut off")
    way.push(here)
  }

  way
}

expect open_lake.way(:market, :market) == []
expect open_lake.way(:market, :old_jetty) == [:west_fork, :old_lane, :old_jetty]
expect open_lake.way(:reed_jetty, :gari_jetty).size == 6

test "a way follows the channels, and no neighbor has a short cut" {
  for from in Spot.all {
    for to in Spot.all {
      way = [from] + open_lake.way(from, to)
      expect way.last() == to
      expect waterway(way).all(step => all_channels.any(it => it.joins(step.from, step.to)))
      expect open_lake.neighbors(from).all(it => open_lake.way(it, to).size + 2 >= way.size)
    }
  }
}
