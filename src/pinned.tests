// A run's sheet is made again at each download, but its summary is stored. So what the simulator
// computes must never change, and these sheets came from the first version that stored runs.
//
// If one of these tests fails, don't update it. Either undo the change, or give each run a version
// and keep the old behavior for the old ones.
import codec
import sha256
import ./examples { stage_of }
import ./scenario { Arrivals, Burst, Rate, Scenario, Stage }
import ./sheet { sheet_text }

const mixed_sheet: Str = embed "pinned/mixed.csv"

test "thousandths, and bursts that repeat and overlap, give the rows that they always have" {
  bursts: List<Burst> = [
    Burst { start: 3, length: 2, extra_rate: 4.519, period: 23 },
    Burst { start: 25, length: 4, extra_rate: 1.251 },
    Burst { start: 9, length: 1, extra_rate: 2.003, period: 17 },
  ]
  stages: List<Stage> = [
    stage_of("read", 2.718, capacity: 6, high: 5, low: 2),
    stage_of("join", 1.413, capacity: 3, high: 3, low: 2),
    stage_of("store", 0.867, capacity: 4, high: 3, low: 1),
  ]
  scenario = Scenario { steps: 70, arrivals: Arrivals { rate: 0.137, bursts }, stages }
  expect sheet_text(scenario) == mixed_sheet
}

// The other sheets are too long to keep.
fn digest(scenario: Scenario) -> Text { codec.hex(sha256.sha256(sheet_text(scenario))) }

test "twenty stages and a hundred bursts give the rows that they always have" {
  bursts = List.filled_by(100, i => Burst {
    start: 1 + 37 * i,
    length: 5 + i,
    extra_rate: Rate.units(211 * i),
    period: if i % 10 == 9 { none } else { 400 + 53 * i },
  })

  stages = List.filled_by(20, i => {
    stage_of(
      "s{i}",
      Rate.units(70_007 - 1733 * i),
      300 + 17 * i,
      high: 200 + 13 * i,
      low: 60 + 7 * i,
    )
  })

  scenario = Scenario { steps: 12_000, arrivals: Arrivals { rate: 3.001, bursts }, stages }
  expect digest(scenario) == "2df90ffddd577b45ef75603a2e8a051bfbc578aeb56814c117e31629f377162a"
}

test "the largest rates and queues give the rows that they always have" {
  burst = Burst { start: 10, length: 900, extra_rate: 999_999.999, period: 2500 }
  stages: List<Stage> = [
    stage_of("s0", 999_999.999, capacity: 1_000_000_000, high: 200_000_000, low: 10_000_000),
    stage_of("s1", 700_000.501, capacity: 100_000_000, high: 100_000_000, low: 99_999_999),
    stage_of("s2", 650_000.007, capacity: 50_000_000, high: 40_000_000, low: 1),
  ]
  scenario = Scenario {
    steps: 6000,
    arrivals: Arrivals { rate: 400_000.003, bursts: [burst] },
    stages,
  }

  expect digest(scenario) == "4cad8f33256830267dc2c56321031c8601d4ff1878998147de08f26a969f142f"
}

test "the smallest rates and a stage that's down give the rows that they always have" {
  burst = Burst { start: 500, length: 300, extra_rate: 0.019, period: 7000 }
  stages: List<Stage> = [
    stage_of("s0", 0.007, capacity: 3, high: 2, low: 1),
    stage_of("s1", 0.003, capacity: 2, high: 2, low: 1),
    stage_of("s2", 0, capacity: 9, high: 8, low: 3),
  ]
  scenario = Scenario { steps: 20_000, arrivals: Arrivals { rate: 0.001, bursts: [burst] }, stages }
  expect digest(scenario) == "266ab56bfd9d0f7239831358b628a9aa2d89a4127fad2ab2e3068f82e1c5b9f1"
}
