// Previews the cleanup of a client's banned words, and carries it out.
import icons { Icon }
import widgets/toasts
import ../desk
import ../rules/ban_cleanup { AppPreview, preview, spared, word_count }
import ../rules/book { Client }
import ./effects { EffectPreview }
import ./frames { CleanupDialog }
import ./parts { FieldText }

pub view BanCleanupDialog(client: Client, on.close) {
  var is_outdated = false
  live count = word_count(client)
  live pinned = spared(client)

  fn clean_up() {
    removed = @count.with_noun("word", "words")
    @is_outdated = not desk.clean_up_bans(client)
    if @is_outdated { return }
    toasts.show("Removed {removed}.", kind: :success)
    on.close()
  }

  <CleanupDialog
    title="Banned words to remove"
    summary="This cleans the drafts of all the apps of {client.name}. What's live doesn't change."
    can_confirm={@count != 0}
    confirm_label="Remove {@count.with_noun("word", "words")}"
    is_long
    on.confirm={clean_up()}
    on.close={on.close()}
  >
    for app in preview(client) { <AppChanges app={app}/> }
    if not @pinned.is_empty() {
      <ul class="pinned muted">
        for i, it in @pinned key i {
          <li>
            <Icon name={icons.pin}/>
            <span>"“{it.word}” stays in {it.app_name}, {it.language}, where it's pinned."</span>
          </li>
        }
      </ul>
    }
    if @is_outdated {
      <p class="alert warning" role="alert">
        "Nothing was removed, since another tab had just changed this client. The preview is now up to date."
      </p>
    }
  </CleanupDialog>
}

view AppChanges(app: AppPreview) {
  <div class="cleaned-app" role="group" aria-label={app.name}>
    <h3>{app.name}</h3>
    for i, it in app.changes key i {
      <div class="cleaned-field">
        <h4>"{it.language}, {it.field.name}"</h4>
        <dl>
          <FieldText label="Before" text={it.before} struck={it.removed}/>
          <FieldText label="After" text={it.after}/>
        </dl>
      </div>
    }
    <EffectPreview effect={app.effect}/>
  </div>
}
