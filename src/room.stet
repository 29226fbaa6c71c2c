// Whether memory has room for a booking. The store refuses only the changes that add data, so
// without this a full server would still end days. A full disk refuses the nights themselves.
import serving
import tasks

// The store refuses to add data once this percentage of the memory limit is in use.
const full_percent = 75

// What's in use wavers by tens of 4 KB pages. With none to spare, days would end in the moments
// between refusals.
const spare_pages = 128

// Memory has to be polled. Many overdue nights can fall at once, and their notes mustn't take the
// last of the room, so from this percentage on it's polled more often.
const nearly_full_percent = full_percent - 5
const usual_pause = 100ms
const pause_when_nearly_full = 2ms

fn has_room() -> Bool { not serving.lasts_past(full_percent, spare_pages) }

fn is_nearly_full() -> Bool { serving.lasts_past(nearly_full_percent, 0) }

// Runs `clock` until shutdown, but cancels it when memory is full, and starts it again once there's
// room.
pub fn run_while_memory_has_room(clock: fn()) {
  while not tasks.is_canceled() {
    if has_room() {
      tasks.cancel_when(clock, () => wait_until_full())
    } else {
      _ = tasks.sleep(usual_pause)
    }
  }
}

fn wait_until_full() {
  while has_room() {
    pause = if is_nearly_full() { pause_when_nearly_full } else { usual_pause }
    if tasks.sleep(pause) is not :woke { return }
  }

  Log.line("memory is full, so the clock ends no day until there's room")
}
