// The news, in the sky. It has the look of Stet's toasts, and style.css puts it in place.
import ../announcing

pub view Notices() {
  <div
    class="toasts"
    popover="manual"
    open
    role="region"
    aria-label="Notifications"
    aria-live="polite"
  >
    for notice in announcing.board.in_view() {
      <div
        class="toast"
        class.foremost={announcing.foremost == notice.id}
        data-kind={if notice.kind == :good_news { "success" } else { "info" }}
      >
        <span>{notice.words}</span>
        " "
        <button class="toast-dismiss" aria-label="Dismiss" on.click={announcing.close(notice.id)}>
          "×"
        </button>
      </div>
    }
  </div>
}
