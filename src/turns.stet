// Lets cores that each work on a piece of the input take turns at what has to be done in order.

import cores
import tasks

// A wait ended because another core failed.
pub data Stopped {}

// A turn often comes within microseconds, which is far less than it takes to sleep and be woken.
const tries_before_sleep = 200

// More cores than this would only wait for their turns.
const max_cores = 16

// Starting a core takes longer than a small job does.
pub fn core_count(is_small: Bool) -> Int {
  if is_small { 1 } else { min(cores.count(), max_cores) }
}

// A value that one core at a time may hold, even while it waits for input.
pub port type Baton<T: Owned> { value: T?, is_retired: Bool = false, returned: tasks.Notify }

pub fn baton<T: Owned>(take value: T) -> Baton<T> { Baton { value, returned: tasks.Notify.new() } }

pub fn Baton.is_held<T: Owned>(self) -> Bool { @value is none and not @is_retired }

pub fn Baton.signal<T: Owned>(self) -> tasks.Notify { @returned }

// Returns `:not_yet` while another core holds it, and `:done` once it's retired.
pub fn Baton.try_take<T: Owned>(edit self) -> tasks.Next<T> {
  if @is_retired { return :done }
  if @value.take() is some(value) { :ok(value) } else { :not_yet }
}

pub fn Baton.give_back<T: Owned>(edit self, take value: T) {
  @value = value
  @returned.wake_all()
}

// Nobody gets it after this.
pub fn Baton.retire<T: Owned>(edit self) {
  @is_retired = true
  @returned.wake_all()
}

// Waits for the baton, and returns its value, or none if it's retired.
pub fn take_baton<T: Owned>(baton: port Baton<T>) -> T? {
  loop {
    match take baton.try_take() {
      :ok(value) => return value
      :done => return none
      :not_yet => wait_until(baton.signal(), () => not baton.is_held())
    }
  }
}

// Keeps track of which pieces are finished. They're numbered from 0, and may finish in any order.
pub port type Order { first_unfinished: Size = 0, finished_early: Set<Int>, advanced: tasks.Notify }

pub fn order() -> Order {
  Order { finished_early: Set(), advanced: tasks.Notify.new() }
}

pub fn Order.is_next(self, piece: Size) -> Bool { @first_unfinished == piece }

pub fn Order.signal(self, piece: Size) -> tasks.Notify { @advanced.derive(piece) }

pub fn Order.finish(edit self, piece: Size) {
  if piece != @first_unfinished { return @finished_early.add(piece) }

  @first_unfinished += 1
  while @finished_early.swap_remove(@first_unfinished) { @first_unfinished += 1 }
  @signal(@first_unfinished).wake_all()
}

// Waits until every earlier piece is finished.
pub fn wait_for_earlier(pieces: port Order, piece: Size) {
  wait_until(pieces.signal(piece), () => pieces.is_next(piece))
}

fn wait_until(signal: tasks.Notify, is_ready: nonblocking fn() -> Bool) {
  for _ in 0..tries_before_sleep {
    if is_ready() { return }
  }

  if not signal.wait_until(forever, is_ready) { fail Stopped {} }
}
