// Scenarios that several test files use.
import ./scenario { max_bursts, max_stages, Arrivals, Burst, Rate, Scenario, Stage, Steps }

pub fn stage_of(name: Str, service_rate: Rate, capacity: Int, high: Int, low: Int) -> Stage {
  Stage { name, service_rate, capacity, high_watermark: high, low_watermark: low }
}

// A hundred steps with no bursts.
pub fn steady(rate: Rate, stages: [Stage]) -> Scenario {
  Scenario { steps: 100, arrivals: Arrivals { rate }, stages: copy stages }
}

// A fast stage that feeds a slow one, and a burst that fills both of their queues.
pub fn slow_sink() -> Scenario {
  Scenario {
    steps: 40,
    arrivals: Arrivals { rate: 0, bursts: [Burst { start: 1, length: 4, extra_rate: 4 }] },
    stages: [
      stage_of("parse", 3, capacity: 6, high: 5, low: 3),
      stage_of("store", 1, capacity: 4, high: 4, low: 2),
    ],
  }
}

// Six items fall due at once, and the only queue has room for four.
pub fn one_burst() -> Scenario {
  Scenario {
    steps: 10,
    arrivals: Arrivals { rate: 0, bursts: [Burst { start: 1, length: 1, extra_rate: 6 }] },
    stages: [stage_of("parse", 1, capacity: 4, high: 4, low: 3)],
  }
}

// The README's pipeline, whose last stage falls behind in each of three bursts.
pub fn ingest() -> Scenario {
  burst = Burst { start: 30, length: 20, extra_rate: 16, period: 200 }
  Scenario {
    steps: 600,
    arrivals: Arrivals { rate: 4, bursts: [burst] },
    stages: [
      stage_of("parse", 15, capacity: 200, high: 160, low: 80),
      stage_of("store", 6.5, capacity: 100, high: 80, low: 30),
    ],
  }
}

// The same scenario, with this many items in each queue before step 1.
pub fn starting_with(take scenario: Scenario, depths: [Int]) -> Scenario {
  stages =
    List.filled_by(depths.size, at => Stage { ..scenario.stages[at], initial_depth: depths[at] })
  Scenario { ..scenario, stages }
}

type Small = Int where 0 <= it <= 5
type Tenths = Int where 0 <= it <= 60
type Thousandths = Int where 0 <= it <= 99
type StageCount = Int where 1 <= it <= max_stages

// Drawn numbers lean toward 0, so a single count of thousandths would seldom reach a whole item.
pub data RateSketch { tenths: Tenths, thousandths: Thousandths }

fn RateSketch.times(self, scale: Int) -> Rate { Rate.units((@tenths * 100 + @thousandths) * scale) }

// How full a queue starts. Most of these are at an edge of one of the rules.
pub type Fill = empty | one | low | below_high | high | full

pub data StageSketch { rate: RateSketch, low: Small, gap: Small, headroom: Small, fill: Fill }
pub data BurstSketch { start: Small, length: Small, rest: Small?, rate: RateSketch }

// What a test generates in place of a scenario. Every sketch is valid, and its queues are small
// enough for its rates to fill. Its stages repeat until there are `stage_count` of them.
pub data Sketch {
  rate: RateSketch,
  bursts: List<BurstSketch>,
  first: StageSketch,
  others: List<StageSketch>,
  stage_count: StageCount,
  starts_empty: Bool,  // Otherwise, a long pipeline would seldom start with every queue empty.
}

// At this scale, a sketch's fastest burst is near the limit of a Rate.
pub const largest_scale = 54_001

// `scale` multiplies the rates and the queues alike. At 1, a queue holds at most 17 items.
pub fn Sketch.scenario(self, steps: Steps, scale: Int = 1) -> Scenario {
  drawn = [@first] + @others
  stages = List.filled_by(@stage_count, at => {
    stage = drawn[at % drawn.size]
    low_watermark = 1 + stage.low * scale
    high_watermark = low_watermark + 1 + stage.gap * scale
    capacity = high_watermark + stage.headroom * scale
    initial_depth = match if @starts_empty { Fill.empty } else { stage.fill } {
      :empty => 0
      :one => 1
      :low => low_watermark
      :below_high => high_watermark - 1
      :high => high_watermark
      :full => capacity
    }

    Stage {
      name: "s{at}",
      service_rate: stage.rate.times(scale),
      capacity,
      high_watermark,
      low_watermark,
      initial_depth,
    }
  })

  bursts = @bursts.first_items(max_bursts).map(burst => Burst {
    start: 1 + burst.start * 3,
    length: 1 + burst.length,
    extra_rate: burst.rate.times(scale * 3),
    period: burst.rest.map(rest => 1 + burst.length + rest * 4),
  })

  Scenario { steps, arrivals: Arrivals { rate: @rate.times(scale), bursts }, stages }
}
