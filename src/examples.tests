// Scenarios that several test files use.
import ./scenario { Arrivals, Burst, Scenario, Stage }

// A fast stage that feeds a slow one, and a burst that fills both of their queues.
pub fn slow_sink() -> Scenario {
  Scenario {
    steps: 40,
    arrivals: Arrivals { rate: 0, bursts: [Burst { start: 1, length: 4, extra_rate: 4 }] },
    stages: [
      Stage { name: "parse", service_rate: 3, capacity: 6, high_watermark: 5, low_watermark: 3 },
      Stage { name: "store", service_rate: 1, capacity: 4, high_watermark: 4, low_watermark: 2 },
    ],
  }
}
