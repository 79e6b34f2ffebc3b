// A run's spreadsheet, which has a row for the end of each step. The rows aren't stored, since a
// long run has a million of them. A scenario always simulates the same way, so they're made again
// for each download.
import csv
import ./scenario { Scenario }
import ./simulation { Simulation }

pub type Sheet { simulation: Simulation, steps: Int }

pub fn Sheet.new(scenario: Scenario) -> Sheet {
  Sheet { simulation: Simulation(scenario), steps: scenario.steps }
}

pub fn Sheet.is_complete(self) -> Bool { @simulation.step == @steps }

// The columns go in the order that items do.
pub fn Sheet.write_header(self, edit out: csv.Writer) {
  for title in ["step", "source backlog", "source state", "arrived"] { out.write_cell(title) }
  for station in @simulation.stations {
    for title in ["queue", "in service", "state"] {
      out.write_cell("{station.queue.stage.name}: {title}")
    }
  }

  out.write_cell("finished")
  out.end_row()
}

// Writes the next rows, up to `limit` of them.
pub fn Sheet.write_rows(edit self, edit out: csv.Writer, limit: Size) {
  for _ in 0..min(limit, @steps - @simulation.step) {
    was_source_paused = @simulation.is_source_paused()
    were_paused = List.filled_by(@simulation.stations.size, at => @simulation.is_paused(at))
    @simulation.advance()

    out.write_cell("{@simulation.step}")
    out.write_cell("{@simulation.source.backlog()}")
    out.write_cell(describe_state(was_source_paused, @simulation.is_source_paused()))
    out.write_cell("{@simulation.source.arrived}")
    for at, station in @simulation.stations {
      out.write_cell("{station.queue.depth}")
      out.write_cell("{station.in_service}")
      out.write_cell(describe_state(were_paused[at], @simulation.is_paused(at)))
    }

    out.write_cell("{@simulation.finished}")
    out.end_row()
  }
}

// A pause and a resume each have a word of their own, so that a filter on the column lists them.
table describe_state(was_paused: Bool, is_paused: Bool) -> Str {
  false | false => "running"
  false | true  => "pauses"
  true  | true  => "paused"
  true  | false => "resumes"
}
