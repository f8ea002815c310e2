// Serves the commands that change a day in the order in which they began to wait. The folder's lock
// alone keeps them apart, but goes to whichever waiter happens to try next.
//
// Each waiter has a number above all that were in use when it came, and shows it by a shared lock
// on that byte of the open folder. Such locks are apart from the folder's own, write nothing, and
// end with their process, so a command that's killed leaves only a gap.
pub module

import io
import system { Disk }
import tasks

const number_limit = 1 << 61  // the most bytes that can be tested for a lock

type Number = Int where 0 <= it <= number_limit

// A command's place in the queue, which it leaves if this is dropped.
pub unique type Place { pub readonly folder: Path, waiter: Waiter? }

// The lock that shows the number lasts for as long as the folder is open.
type Waiter { open_folder: io.File, number: Number }

// This never waits, so a command that's slow or stopped can't keep another from joining.
pub fn join(folder: Path) -> Place {
  waiter = take_number(folder) catch io.Error { reason: :missing | :not_folder, .. } {
    return Place { folder, waiter: none }
  }

  Place { folder, waiter }
}

// A folder that didn't exist had no queue. Such a place joins at the back once it waits.
pub fn Place.found_folder(self) -> Bool { @waiter is not none }

// Returns the folder's lock, once every earlier command has had it or has gone.
pub fn Place.wait_for_turn(take self) -> io.Lock {
  claim before io.lock(_, _, _) { last Waiter.is_first returned true }

  Place { folder, waiter: early } = take self
  waiter = take early else take_number(folder)
  began = Clock.monotonic()
  var has_said_so = false
  while not waiter.is_first() {
    if not has_said_so and Clock.monotonic() - began >= 10s {
      Log.line("waiting for earlier commands on {folder}")
      has_said_so = true
    }

    if tasks.sleep(waiter.pause()) is not :woke { fail io.error(folder, :canceled) }
  }

  // The number is kept until this returns, or the next command could get the lock first.
  io.lock("{folder}/")
}

// Two commands that join at the same moment may get one number, and then go in either order.
fn take_number(folder: Path) -> Waiter {
  open_folder = io.open("{folder}/")
  number = number_after_all(open_folder)
  if Disk.lock(open_folder.handle, number, 1, :shared) is :failed(reason) {
    fail open_folder.error(reason)
  }

  Waiter { open_folder, number }
}

fn Waiter.is_first(self) -> Bool { not has_waiter(@open_folder, 0, @number) }

// Those that are far back look less often, or a long queue would leave no processor for its work.
fn Waiter.pause(self) -> Duration {
  is_far_back = @number > 50 and has_waiter(@open_folder, 0, @number - 50)
  if is_far_back { 250ms } else { 10ms }
}

// Waiters may come and go during this search, but none that stays has a number from `high` on.
fn number_after_all(open_folder: io.File) -> Number {
  if not has_waiter(open_folder, 0, number_limit) { return 0 }
  var low: Number = 1, high: Number = number_limit
  while low < high {
    middle = (low + high) / 2
    if has_waiter(open_folder, middle, number_limit) { low = middle + 1 } else { high = middle }
  }

  high
}

// Whether another command has a number in `from..to`.
fn has_waiter(open_folder: io.File, from: Number, to: Number) -> Bool {
  if from >= to { return false }
  match Disk.is_locked(open_folder.handle, from, to - from) {
    :locked => true
    :unlocked => false
    :failed(reason) => fail open_folder.error(reason)
  }
}
