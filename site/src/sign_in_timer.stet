// Where the page stands in its sign-in. The server only says that one is over when it's asked, and
// a tab that's hidden or offline doesn't ask, so the page keeps the time too.
import ../../src/account

// A page begins at `unknown`. An answer from the server can take it from any phase to `signed_in`.
pub type Phase =
  | unknown    // It hasn't heard how long is left. A visitor's page stays here.
  | cut_off    // It has asked and got no answer, so its sign-in may end at any moment.
  | signed_in  // It knows when its sign-in ends, and that's still to come.
  | ended      // The time is up, or the server has said that the sign-in is over.

pub live phase: Phase = match @timer {
  _ if Server.session_ended => :ended
  :unset => :unknown
  :unanswered => :cut_off
  :running(_) => :signed_in
  :run_out => :ended
}

// Once this is true it stays so, and the page is never a visitor's. A refusal can't tell the two
// apart, since one from the last sign-in stays on the screen until the next one's answers come.
pub live has_had_sign_in = @phase is :signed_in | :ended

type Timer = unset | unanswered | running(until: Moment) | run_out

var is_started = false
var timer = Timer.unset

const tick = 5s

// Layout calls this, for every screen.
pub fn start() { @is_started = true }

// Call this when the page has been given a new sign-in in place of one that hadn't ended.
pub fn start_again() { ask_time_left.restart() }

// Call this once the page is known to be a visitor's, so that it has nothing to ask or hide. That's
// for good, since a visitor's sign-in loads the page afresh.
pub fn stand_down() {
  @is_started = false
  @timer = :unset
}

task ask_time_left {
  run while @is_started and not Server.session_ended

  loop {
    asked_at = Clock.now()
    left = await Server.account.time_left() catch error {
      // A page that has been told a time goes on by that.
      if @timer is :unset | :unanswered {
        is_visitor = error.kind is :signed_out
        @timer = if is_visitor { :unset } else { :unanswered }
        if is_visitor { return }
      }

      await sleep(tick)
      continue
    }

    // A device's clock may be set wrong, so it only measures. A late answer gives no more time.
    deadline = asked_at + left
    @timer = if Clock.now() < deadline { :running(deadline) } else { :run_out }

    // This asks again from just before the end, to hear of a new sign-in that another tab began.
    // The second wait is then over at once, so the first keeps it from flooding the server.
    await sleep(tick)
    await sleep_until(deadline - 30s)
  }
}

// This is a task of its own, so that it never waits for the server.
task keep_time {
  restart on @timer

  :running(deadline) = @timer else return
  await sleep_until(deadline)
  @timer = :run_out
}

// A sign-in may end before the page has heard its time, and the server's word lasts only until the
// next one begins.
task remember_end {
  run while Server.session_ended

  if @timer is :unset | :unanswered { @timer = :run_out }
}

// One long sleep would stand still while the device slept.
fn sleep_until(moment: Moment) {
  while Clock.now() < moment { await sleep(tick) }
}
