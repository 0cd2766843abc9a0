// The news, in the sky. The classes that say "toast" are only here to get that look from Stet.
import ../announcing

pub view NewsStrip() {
  <div
    class="news toasts"
    popover="manual"
    open
    role="region"
    aria-label="Notifications"
    aria-live="polite"
  >
    for piece in announcing.queue.in_view() {
      <div
        class="piece toast"
        class.foremost={announcing.foremost == piece.id}
        data-kind={if piece.kind == :good { "success" } else { "info" }}
      >
        <span>{piece.words}</span>
        " "
        <button class="toast-dismiss" aria-label="Dismiss" on.click={announcing.close(piece.id)}>
          "×"
        </button>
      </div>
    }
  </div>
}
