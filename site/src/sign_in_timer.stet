// Whether the page's sign-in is over. The server only says so when it's asked, and a tab that's
// hidden or offline doesn't ask, so the page keeps the time too.
import ../../src/account

var is_started = false
var is_time_up = false

pub live is_over = Server.session_ended or @is_time_up

// Call this once the page shows something that needs a sign-in.
pub fn start() { @is_started = true }

task keep_time {
  run while @is_started and not Server.session_ended

  // This asks again once the time is up, to hear of a new sign-in.
  loop {
    left = await Server.account.time_left() catch _ {
      await sleep(5s)
      continue
    }

    // A device's clock may be set wrong, so it only measures. One long sleep would stand still
    // while the device slept.
    ends_at = Clock.now() + left
    @is_time_up = false
    while Clock.now() < ends_at { await sleep(5s) }
    @is_time_up = true
  }
}
