// Scenarios that several test files use.
import ./scenario { Arrivals, Burst, Rate, Scenario, Stage, Steps }

// A fast stage that feeds a slow one, and a burst that fills both of their queues.
pub fn slow_sink() -> Scenario {
  Scenario {
    steps: 40,
    arrivals: Arrivals { rate: 0, bursts: [Burst { start: 1, length: 4, extra_rate: 4 }] },
    stages: [
      Stage { name: "parse", service_rate: 3, capacity: 6, high_watermark: 5, low_watermark: 3 },
      Stage { name: "store", service_rate: 1, capacity: 4, high_watermark: 4, low_watermark: 2 },
    ],
  }
}

type Small = Int where 0 <= it <= 5
type Tenths = Int where 0 <= it <= 60

pub data StageSketch { rate: Tenths, low: Small, gap: Small, headroom: Small }
pub data BurstSketch { start: Small, length: Small, rest: Small?, rate: Tenths }

// What a test generates in place of a scenario. Every sketch is valid, and its queues are small
// enough to fill.
pub data Sketch {
  rate: Tenths,
  bursts: List<BurstSketch>,
  first: StageSketch,
  others: List<StageSketch>,
}

pub fn Sketch.scenario(self, steps: Steps) -> Scenario {
  var stages = List<Stage>()
  for at, stage in [@first] + @others.first_items(4) {
    low_watermark = 1 + stage.low
    high_watermark = low_watermark + 1 + stage.gap
    stages.push(Stage {
      name: "s{at}",
      service_rate: Rate.units(stage.rate * 100),
      capacity: high_watermark + stage.headroom,
      high_watermark,
      low_watermark,
    })
  }

  bursts = @bursts.first_items(3).map(burst => Burst {
    start: 1 + burst.start * 3,
    length: 1 + burst.length,
    extra_rate: Rate.units(burst.rate * 300),
    period: burst.rest.map(rest => 1 + burst.length + rest * 4),
  })

  Scenario { steps, arrivals: Arrivals { rate: Rate.units(@rate * 100), bursts }, stages }
}
