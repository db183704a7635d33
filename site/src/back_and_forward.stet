// A tab's history can hold the game more than once, and Back or Forward wakes each page as it was
// left. This sees that a woken page gets the drafts that the others have made since.
import browser
import ./kept_drafts

const channel_name = "drafts"

var channel: BroadcastChannel? = none

task refresh_on_waking {
  loop {
    await Window.wait_for(["pageshow"])
    kept_drafts.refresh()
  }
}

// If a visit to another site lies between two of a tab's pages, Chromium gives each its own copy of
// the session's storage, and the sleeping one's never learns of later drafts. But it drops a
// sleeping page that's sent a message, and loads it afresh.
pub fn tell_sleeping_pages() {
  if @channel is some(others) { others.post_message(none) }
}

// A page is only dropped if it's listening. The messages themselves say nothing.
task listen_for_newer_drafts {
  others = BroadcastChannel(channel_name)
  @channel = others
  loop { _ = await others.next_message() }
}
