// Whether memory has room for a booking. The store refuses only the changes that add data, so
// without this a full server would still end days. A full disk refuses the nights themselves.
import serving
import tasks

// The store refuses to add data once this percentage of the memory limit is in use.
const full_percent = 75

// What's in use wavers by tens of 4 KB pages. With none to spare, days would end in the moments
// between refusals.
const spare_pages = 128

fn has_room() -> Bool { not serving.lasts_past(full_percent, spare_pages) }

// Runs `clock` until shutdown, but cancels it when room runs out, and starts it again once there's
// some.
pub fn run_while_there_is_some(clock: fn()) {
  while not tasks.is_canceled() {
    if has_room() {
      tasks.cancel_when(clock, () => wait_until_full())
    } else {
      _ = tasks.sleep(100ms)
    }
  }
}

fn wait_until_full() {
  while has_room() {
    // Many overdue nights can fall at once, and their notes mustn't take the last of the room.
    pause = if serving.lasts_past(full_percent - 5, 0) { 2ms } else { 100ms }
    if tasks.sleep(pause) is not :woke { return }
  }

  Log.line("memory is full, so the clock ends no day until there's room")
}
