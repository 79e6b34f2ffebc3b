// A bounded queue, whose watermarks pause and resume its feeder. That's the stage before it, or the
// source if it's the first queue.
import ./scenario { Stage }

pub type Queue {
  pub readonly stage: Stage,  // The stage that takes from this queue, which has its settings.
  pub readonly depth: Int,
  pub readonly is_feeder_paused: Bool,
}
  claim 0 <= @depth <= @stage.capacity

  // A feeder never runs on into a full queue, and never waits for an empty one.
  claim if @depth == @stage.capacity { @is_feeder_paused }
  claim if @depth == 0 { not @is_feeder_paused }

// A queue that starts at its high watermark or above has already paused its feeder.
pub fn Queue.new(stage: Stage) -> Queue {
  claim result.stage == stage and result.depth == stage.initial_depth
  claim result.is_feeder_paused == (result.depth >= stage.high_watermark)

  Queue {
    stage,
    depth: stage.initial_depth,
    is_feeder_paused: stage.initial_depth >= stage.high_watermark,
  }
}

pub spec fn Queue.is_full(self) -> Bool { @depth == @stage.capacity }

// Whether one step of a queue paused or resumed its feeder exactly when the watermarks say to.
pub spec fn follows_watermarks(before: Queue, after: Queue) -> Bool {
  if before.is_feeder_paused {
    (not after.is_feeder_paused) == (after.depth < before.stage.low_watermark)
  } else {
    after.is_feeder_paused == (after.depth >= before.stage.high_watermark)
  }
}

// Runs one step: `taken` items leave, and then as many of the feeder's `offered` items enter as
// may. Returns how many entered. The watermarks are tested once, at the end, so that each pause or
// resume can be explained by the depth that's recorded beside it.
pub fn Queue.advance(edit self, taken: Int, offered: Int) -> Int {
  proved require 0 <= taken <= @depth and 0 <= offered
  claim @stage == old @stage
  claim @depth == old @depth - taken + result and 0 <= result <= offered
  claim follows_watermarks(old self, self)

  // Nothing enters during a pause. At other times, only a full queue turns items away.
  claim if old @is_feeder_paused {
    result == 0
  } else {
    result == offered or @depth == @stage.capacity
  }

  kept = @depth - taken
  accepted = if @is_feeder_paused { 0 } else { min(offered, @stage.capacity - kept) }
  @depth = kept + accepted
  if @depth >= @stage.high_watermark { @is_feeder_paused = true }
  if @depth < @stage.low_watermark { @is_feeder_paused = false }
  accepted
}
