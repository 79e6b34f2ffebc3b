// The order in which the sweep takes waiting runs: one of each member's, and then another of each.
import ./state { RunKey }

pub type Turns { runs_by_member: Map<Text, Deque<RunKey>> }

pub fn Turns.new() -> Turns { Turns { runs_by_member: Map() } }

// Adds the runs of each member who has none left here. The others keep their places, so that runs
// which keep failing can't stop the ones behind them from being tried.
pub fn Turns.refill(edit self, waiting: [RunKey]) {
  for member_id, runs in waiting.group_by(key => copy key.0) {
    if not @runs_by_member.has(member_id) { @runs_by_member[member_id] = Deque.of(runs) }
  }
}

pub fn Turns.is_empty(self) -> Bool { @runs_by_member.size == 0 }

// Removes and returns each member's next run.
pub fn Turns.take_round(edit self) -> List<RunKey> {
  var round = List<RunKey>()
  for _, edit runs in @runs_by_member {
    round.push(runs.pop_front() else panic("a member who has no runs left is removed"))
  }

  @runs_by_member.retain((_, runs) => not runs.is_empty())
  round
}

fn runs_of(member_id: Str, count: Size) -> List<RunKey> {
  List.filled_by(count, i => (copy member_id, "pipeline", "{i}"))
}

type Few = Int where 0 <= it <= 6

test "a member who comes late is in the next round, and nobody's runs start over" (
  anns: Few,
  bos: Few,
  rounds_before_bo: Few,
) {
  // No run ever finishes here, so each refill has them all.
  var turns = Turns()
  (of_ann, of_bo) = (runs_of("ann", rounds_before_bo + 1 + anns), runs_of("bo", 1 + bos))
  of_both = of_ann + of_bo
  for round in 0..rounds_before_bo + 15 {
    turns.refill(if round < rounds_before_bo { of_ann } else { of_both })
    var expected: List<RunKey> = [of_ann[round % of_ann.size]]
    if round >= rounds_before_bo {
      expected.push(of_bo[(round - rounds_before_bo) % of_bo.size])
    }

    expect turns.take_round().sorted() == expected
  }
}
