// A stage at work: its queue, and the items that it has in service.
import ./queue { follows_watermarks, Queue }
import ./scenario { units_per_item, Stage }

pub type Station {
  pub readonly queue: Queue,
  pub readonly in_service: Int = 0,
  progress: Int = 0,  // The work that's been done on the next item, in a Rate's units.
}
  claim 0 <= @in_service and 0 <= @progress < units_per_item

pub fn Station.new(stage: Stage) -> Station {
  claim result.queue.stage == stage and result.held() == 0

  Station { queue: Queue(stage) }
}

pub spec fn Station.held(self) -> Int { @queue.depth + @in_service }

// The work that will have been done by the end of the next step, if the stage runs.
fn Station.next_work(self) -> Int { @progress + @queue.stage.service_rate.units }

// How many items the stage can finish in the next step, if it runs.
pub fn Station.ready(self) -> Int {
  claim 0 <= result <= @in_service

  min(@in_service, @next_work() / units_per_item)
}

// Runs one step. Unless it's paused, the stage hands on `leaving` items, and takes as many from its
// queue as it will work on in the next step. Then the queue is offered its feeder's items, and this
// returns how many it accepted.
pub fn Station.advance(edit self, is_paused: Bool, leaving: Int, offered: Int) -> Int {
  proved require 0 <= leaving <= @in_service and 0 <= offered
  proved require if is_paused { leaving == 0 }
  claim @queue.stage == old @queue.stage
  claim @held() == (old self).held() - leaving + result and 0 <= result <= offered
  claim follows_watermarks(old @queue, @queue)
  claim if old @queue.is_feeder_paused { result == 0 }
  claim if is_paused { @in_service == old @in_service }

  if is_paused { return @queue.advance(taken: 0, offered) }

  // A stage that has run out of items can't save its spare time for later ones.
  @progress = if leaving == @in_service { 0 } else { @next_work() % units_per_item }
  @in_service -= leaving

  wanted = max(@next_work().ceil_div(units_per_item) - @in_service, 0)
  taken = min(wanted, @queue.depth)
  @in_service += taken
  @queue.advance(taken, offered)
}
