// What one word does, and what removing it would lose.
import icons { Icon }
import widgets/toasts
import ../desk
import ../rules/apps { App }
import ../rules/book { Client }
import ../rules/coverage
import ../rules/listings { Listing }
import ../rules/waste { Judged }
import ./effects { EffectPreview }

pub view WordCard(client: Client, app: App, listing: Listing, judged: Judged, on.close) {
  live removal = coverage.removal(app, listing, judged.field, judged.position)

  fn toggle_pin() {
    var changed = copy listing
    changed.set_pinned(judged.word, not judged.is_pinned)
    desk.save_listing(app.id, changed)
  }

  fn ban() {
    desk.ban_word(client.id, judged.word)
    toasts.show("Banned “{judged.word}” for {client.name}.")
  }

  fn remove() {
    toasts.show("Removed “{judged.word}”.")
    desk.save_listing(app.id, @removal.listing)
    on.close()
  }

  // Taking the focus scrolls the card into view.
  <div
    class="word-card stack"
    tabindex="-1"
    autofocus
    role="group"
    aria-label="About {judged.word}"
  >
    <div class="row">
      <strong>{judged.word}</strong>
      <span class="verdict {judged.verdict.name}">{judged.verdict.label}</span>
      <button class="ghost icon small end" aria-label="Close" on.click={on.close()}>
        <Icon name={icons.x}/>
      </button>
    </div>
    <p>
      "{judged.verdict.meaning} "
      if judged.verdict != :repeated and @removal.listing.holds(judged.word) {
        "The listing has another copy of it. "
      }
      if judged.is_pinned {
        "Every cleanup and proposal keeps it. If you unpin and remove it:"
      } else {
        "If you remove it:"
      }
    </p>
    <EffectPreview effect={@removal.effect}/>
    <div class="row">
      <button on.click={toggle_pin()}>
        if judged.is_pinned {
          <Icon name={icons.pin_off}/>"Unpin"
        } else {
          <Icon name={icons.pin}/>"Pin"
        }
      </button>
      <button disabled={judged.verdict == :banned} on.click={ban()}>
        <Icon name={icons.ban}/>"Ban"
      </button>
      <button class="danger end" disabled={judged.is_pinned} on.click={remove()}>
        "Remove word"
      </button>
    </div>
  </div>
}
