// The five cliffs, in the order that they're played. Places are in centimeters.
import ./cliff { Cliff, crag }
import ./geometry { Cm, Point }
import ./nest { Alarm, Brood, Nest }

pub const cliffs: List<Cliff> = [
  thrift_head(), anvil_cove(), iron_wall(), the_leap(), the_minster(),
]

fn at(x: Cm, y: Cm) -> Point { Point { x, y } }

fn nest_at(x: Cm, y: Cm, name: Str, brood: Brood, alarm: Alarm = 200) -> Nest {
  Nest { name, at: at(x, y), alarm, brood }
}

fn thrift_head() -> Cliff {
  Cliff {
    name: "Thrift Head",
    advice: "Go down to the boat, and stop inside each white ring to count its nest. Stay out of the red rings, and keep your rope out too.",
    depth: 3400,
    par_seconds: 25,
    stake: at(1500, 0),
    nests: [
      nest_at(1850, 850, "Pink Ledge", :eggs(4)),
      nest_at(800, 1750, "The Letterbox", :chicks(3)),
      nest_at(2200, 2650, "Spray Shelf", :eggs(5)),
    ],
    route: [:go(1500, 850), :look(0), :go(1170, 1700), :look(1), :go(1820, 2650), :look(2)],
  }
}

fn anvil_cove() -> Cliff {
  Cliff {
    name: "Anvil Cove",
    advice: "The rope catches on spurs, and all that's above the catch lies still. Choose which side to pass each one.",
    depth: 4500,
    par_seconds: 33,
    stake: at(1200, 0),
    nests: [
      nest_at(1520, 800, "Smith's Window", :chicks(2)),
      nest_at(880, 2050, "Cinder Hole", :eggs(4)),
      nest_at(2150, 2700, "The Hearth", :eggs(3)),
      nest_at(500, 3950, "Samphire Nook", :chicks(4)),
    ],
    spurs: [
      crag("the Anvil", 1450, 1450, 190.0, 140.0),
      crag("the Tooth", 1130, 3000, 140.0, 180.0),
    ],
    route: [
      :go(1180, 800), :look(0), :go(1180, 1600), :go(1240, 2050), :look(1), :go(1790, 2700),
      :look(2), :go(1400, 3250), :go(870, 3900), :look(3), :go(870, 4200),
    ],
  }
}

fn iron_wall() -> Cliff {
  Cliff {
    name: "Iron Wall",
    advice: "Clip to a yellow anchor, and you swing from there. Once you're past a nest, that keeps the rope off it.",
    depth: 4800,
    par_seconds: 38,
    stake: at(1500, 0),
    nests: [
      nest_at(1180, 700, "Left Gatepost", :eggs(3)),
      nest_at(1810, 1150, "Right Gatepost", :chicks(3)),
      nest_at(1880, 2400, "Rust Streak", :eggs(6)),
      nest_at(2500, 3800, "Far Cranny", :chicks(2)),
      nest_at(800, 4200, "The Cellar", :eggs(4)),
    ],
    spurs: [crag("the Rivet", 650, 2000, 150.0, 130.0)],
    anchors: [at(1480, 1650), at(1020, 2750), at(1640, 2880)],
    route: [
      :go(1500, 700), :look(0), :go(1480, 1150), :look(1), :go(1480, 1650), :clip, :go(1520, 2400),
      :look(2), :go(1620, 2900), :clip, :go(2120, 3800), :look(3), :go(1170, 4200), :look(4),
    ],
  }
}

fn the_leap() -> Cliff {
  Cliff {
    name: "The Leap",
    advice: "Take a run and kick off, and you'll fly over a nest. The rope lifts with you, but only near your end.",
    depth: 5200,
    par_seconds: 45,
    stake: at(1500, 0),
    nests: [
      nest_at(1500, 2300, "The Hurdle", :chicks(3), alarm: 170),
      nest_at(480, 2450, "West Garret", :eggs(5)),
      nest_at(1950, 4250, "Second Hurdle", :eggs(3), alarm: 170),
      nest_at(2820, 4350, "East Garret", :chicks(4)),
      nest_at(1000, 4700, "Last Lodging", :eggs(4)),
    ],
    spurs: [
      crag("the Beak", 2350, 1100, 200.0, 130.0),
      crag("the Knuckle", 800, 3500, 170.0, 150.0),
    ],
    anchors: [at(1980, 2950)],
    route: [
      :bound(0, 1), :go(1180, 2150), :look(0), :go(850, 2350), :look(1), :go(1160, 2420),
      :bound(1, 0), :go(1990, 2950), :clip, :go(2280, 4100), :look(2), :go(2470, 4300), :look(3),
      :go(2290, 4340), :bound(-1, 0), :go(1380, 4650), :look(4),
    ],
  }
}

fn the_minster() -> Cliff {
  Cliff {
    name: "The Minster",
    advice: "This is the great colony. You'll need spurs and anchors both, so think where the rope will lie.",
    depth: 6000,
    par_seconds: 50,
    stake: at(800, 0),
    nests: [
      nest_at(1120, 650, "The Belfry", :chicks(3)),
      nest_at(560, 2150, "Rose Window", :eggs(4), alarm: 220),
      nest_at(1700, 2300, "The Gallery", :eggs(5)),
      nest_at(1600, 4100, "The Vestry", :chicks(2)),
      nest_at(2650, 4250, "Hermit's Cell", :eggs(3), alarm: 240),
      nest_at(1100, 5350, "The Crypt", :chicks(5)),
      nest_at(2020, 5500, "The Font", :eggs(4), alarm: 180),
    ],
    spurs: [
      crag("the Pulpit", 1040, 1280, 170.0, 150.0),
      crag("the Gargoyle", 2300, 1400, 210.0, 130.0),
      crag("the Bishop", 1760, 3500, 160.0, 190.0),
      crag("the Buttress", 800, 4300, 190.0, 220.0),
    ],
    anchors: [at(1430, 2720), at(700, 3100), at(1930, 4620)],
    route: [
      :go(780, 650), :look(0), :go(780, 1450), :go(940, 2100), :look(1), :go(1330, 2330), :look(2),
      :go(1420, 2720), :clip, :go(1850, 3150), :go(2030, 3450), :go(1970, 4100), :look(3),
      :go(2240, 4250), :look(4), :go(1950, 4640), :clip, :go(1660, 5350), :look(6), :go(1470, 5400),
      :look(5), :go(1500, 5800),
    ],
  }
}
