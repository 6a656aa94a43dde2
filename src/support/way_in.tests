// Waits for a sign-in to end, and checks what a page shows then.
import test_tabs { BrowserTab }
import server/scenarios { wait }

pub fn wait_until(began: Moment, after: Duration) { wait(began + after - Clock.now()) }

const ended = "Your session has ended."
const cut_off = "This page can't reach the server."

fn lines_of_way_in(reason: Str) -> List<Text> {
  [
    "(dialog: Sign in again)",
    "Welcome back",
    "Email <Email: \"\">",
    "Password <Password: \"\">",
    "[Sign in] [Forgot your password?]",
    "New here? A tutor has to invite you by email.",
    reason,
    "[Continue as a visitor]",
  ]
}

// The first line of a screen is its address.
fn lines_showing(tab: BrowserTab) -> List<Text> {
  tab.screen().lines()[1..].map(line => Text(line))
}

pub fn expect_only_sign_in(tab: BrowserTab) {
  expect tab.title() == "Sign in again"
  expect lines_showing(tab) == lines_of_way_in(ended)
}

// The lines of the screen that aren't part of the way in, whichever reason that gives.
pub fn left_showing(tab: BrowserTab) -> List<Text> {
  allowed = lines_of_way_in(ended) + lines_of_way_in(cut_off)
  lines_showing(tab).filter(line => not allowed.has(line))
}
