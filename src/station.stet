// A stage at work: its queue, and the items that it has in service.
import ./queue { follows_watermarks, Queue }
import ./scenario { units_per_item, Stage }

pub type Station {
  pub readonly queue: Queue,
  pub readonly in_service: Int = 0,
  pub readonly progress: Int = 0,  // The work that's been done on the next item, in a Rate's units.
}
  claim 0 <= @in_service and 0 <= @progress < 1000
  claim if @in_service == 0 { @progress == 0 }  // An idle stage has saved up nothing.

pub fn Station.new(stage: Stage) -> Station {
  claim result.queue == Queue(stage) and result.in_service == 0

  Station { queue: Queue(stage) }
}

pub spec fn Station.held(self) -> Int { @queue.depth + @in_service }

// The work that's left to do on the items in service. Like a rate, it's in thousandths of an item.
spec fn Station.work_in_hand(self) -> Int { @in_service * 1000 - @progress }

// Whether a stage kept to its rate in one step, in which it handed on that many items.
pub spec fn keeps_rate(
  before: Station,
  after: Station,
  handed_on: Int,
  is_paused: Bool,
  is_next_full: Bool,
) -> Bool {
  opaque
  rate = before.queue.stage.service_rate.units
  work_done = handed_on * 1000 + after.progress - before.progress
  taken = handed_on + after.in_service - before.in_service
  if is_paused { return handed_on == 0 and work_done == 0 and taken == 0 }

  // It does a step's work, or all that it has in hand. Only a full queue can make it do less, and
  // that costs it whole items and no fraction of one.
  possible = min(rate, before.work_in_hand())
  was_held_back = is_next_full and work_done < possible and (rate - work_done) % 1000 == 0
  did_its_work = handed_on >= 0 and (work_done == possible or was_held_back)

  // It takes enough for its next step, or all that's queued, and no item that it won't begin then.
  took_enough = after.work_in_hand() >= rate or taken == before.queue.depth
  took_no_more = after.work_in_hand() < rate + 1000 or taken == 0
  did_its_work and 0 <= taken <= before.queue.depth and took_enough and took_no_more
}

// The work that will have been done by the end of the next step, if the stage runs.
fn Station.next_work(self) -> Int { @progress + @queue.stage.service_rate.units }

// How many items the stage can finish in the next step, if it runs.
pub fn Station.ready(self) -> Int {
  claim 0 <= result <= @in_service

  min(@in_service, @next_work() / units_per_item)
}

// Runs one step. Unless it's paused, the stage hands on `leaving` items, and takes as many from its
// queue as it will work on in the next step. Then the queue is offered its feeder's items, and this
// returns how many it accepted.
pub fn Station.advance(edit self, is_paused: Bool, leaving: Int, offered: Int) -> Int {
  proved require 0 <= leaving <= @ready() and 0 <= offered
  proved require if is_paused { leaving == 0 }
  claim @queue.stage == old @queue.stage
  claim @held() == (old self).held() - leaving + result and 0 <= result <= offered
  claim follows_watermarks(old @queue, @queue)
  claim if old @queue.is_feeder_paused {
    result == 0
  } else {
    result == offered or @queue.is_full()
  }

  claim if is_paused { @in_service == old @in_service }
  claim keeps_rate(old self, self, leaving, is_paused, is_next_full: true)
  claim if is_paused or leaving == (old self).ready() {
    keeps_rate(old self, self, leaving, is_paused, is_next_full: false)
  }

  if is_paused { return @queue.advance(taken: 0, offered) }

  // A stage that has run out of items can't save its spare time for later ones.
  @progress = if leaving == @in_service { 0 } else { @next_work() % units_per_item }
  @in_service -= leaving

  wanted = max(@next_work().ceil_div(units_per_item) - @in_service, 0)
  taken = min(wanted, @queue.depth)
  @in_service += taken
  @queue.advance(taken, offered)
}
