// Whether the page's sign-in is over. The server only says so when it's asked, and a tab that's
// hidden or offline doesn't ask, so the page keeps the time too.
import ../../src/account

var is_started = false
var renewals = 0
var ends_at: Moment? = none
var is_time_up = false
var is_unanswered = false

// Until this is true, the page couldn't hide the work on time, so it mustn't show any.
pub live knows_the_end = @ends_at is not none

// The page has tried to find out, and can't. Its sign-in may end at any moment.
pub live is_cut_off = @is_unanswered and not @knows_the_end and not Server.session_ended

pub live is_over = Server.session_ended or @is_time_up or @is_cut_off

// Call this on any screen that may have a sign-in.
pub fn start() { @is_started = true }

// Call this when the page has been given a new sign-in in place of one that hadn't ended.
pub fn start_again() { @renewals += 1 }

task ask_time_left {
  run while @is_started and not Server.session_ended
  restart on @renewals

  // This asks again from just before the end, to hear of a new sign-in that another tab began.
  loop {
    asked_at = Clock.now()
    left = await Server.account.time_left() catch error {
      @is_unanswered = error.kind is not :signed_out
      if error.kind is :signed_out and not @knows_the_end { return }  // It's a visitor's page.
      await sleep(5s)
      continue
    }

    // A device's clock may be set wrong, so it only measures. A late answer gives no more time.
    deadline = asked_at + left
    @ends_at = deadline
    await sleep(5s)
    await sleep_until(deadline - 30s)
  }
}

// This is a task of its own, so that it never waits for the server.
task keep_time {
  restart on @ends_at

  deadline = @ends_at else return
  @is_time_up = false
  await sleep_until(deadline)
  @is_time_up = true
}

// One long sleep would stand still while the device slept.
fn sleep_until(moment: Moment) {
  while Clock.now() < moment { await sleep(5s) }
}
