// A link holds the current vote after its #, which a browser never sends to the host.
import browser
import codec
import json
import router
import widgets/dialog
import widgets/toasts
import ./rules/meeting { Meeting, Vote }
import ./state
import ./words/minutes { with_loss }

pub fn link() -> Text {
  (address, _) = router.url.cut('#')
  "{window.origin}{address}#{codec.base64_url(json.encode(state.meeting.vote()))}"
}

fn decode(fragment: Str) -> Meeting? {
  bytes = try codec.from_base64_exact(fragment, codec.base64_url_safe)
  Meeting.from_vote(try json.try_decode<Vote>(try bytes.utf8()))
}

// Without this, a reload would offer the link's votes in place of any that were entered since.
fn forget_link() { router.replace("#") }

fn open(shared: Meeting) {
  state.open(shared)
  forget_link()
}

// Opens the meeting in the address, and asks first if that would replace someone's own.
// `dialog.confirm` won't do, since it takes a link that's pasted into an open tab as a refusal.
pub view IncomingLink() {
  var offered: Meeting? = none

  task read_link {
    restart on router.fragment()

    @offered = none
    if router.fragment().is_empty() { return }
    shared = decode(router.fragment()) else {
      toasts.show("That link is damaged, so its meeting wasn’t opened.", kind: :error, duration: 0s)
      return forget_link()
    }

    if state.would_lose_work(shared) { @offered = shared } else { open(shared) }
  }

  if @offered is some(offered) {
    <dialog.AlertDialog
      class="confirm"
      aria-label="Open the meeting in this link?"
      on.close={forget_link()}
    >
      <h2>"Open the meeting in this link?"</h2>
      <p>
        {with_loss("It will replace the one that’s saved in this browser.", state.meeting.minutes)}
      </p>
      <div class="confirm-buttons">
        <button on.click={forget_link()}>"Keep mine"</button>
        <button class="primary" on.click={open(offered)}>"Open it"</button>
      </div>
    </dialog.AlertDialog>
  }
}
