// The frames that the dialogs are drawn in.
import widgets/dialog

// Saving and deleting leave it open, so that the caller can say why either one came too late.
pub view FormDialog(
  title: Str,
  can_save: Bool,
  can_delete: Bool = false,
  save_label: Str = "Save",
  on.save,
  on.delete,
  on.close,
  children: view(),
) {
  <FormFrame title={title} on.submit={on.save()} on.close={on.close()}>
    children()
    <footer>
      if can_delete {
        <button type="button" class="ghost delete" on.click={on.delete()}>"Delete"</button>
      }
      <button type="button" on.click={on.close()}>"Cancel"</button>
      <button class="primary" disabled={not can_save}>{save_label}</button>
    </footer>
  </FormFrame>
}

// Takes the place of a form that can now only be closed.
pub view NoticeDialog(title: Str, notice: Str, on.close) {
  <FormFrame title={title} on.submit={on.close()} on.close={on.close()}>
    <p class="alert warning" role="alert">{notice}</p>
    <footer><button>"Close"</button></footer>
  </FormFrame>
}

// A click outside doesn't close it, since that would throw away what has been typed.
view FormFrame(title: Str, on.submit, on.close, children: view()) {
  <dialog.AlertDialog class="roomy" aria-label={title} on.close={on.close()}>
    <form on.submit={on.submit()}>
      <h2>{title}</h2>
      children()
    </form>
  </dialog.AlertDialog>
}

// Nothing is typed in a cleanup's preview, so a click outside closes it. If it `is_long`, the focus
// starts at its heading, or it would open scrolled down to its buttons.
pub view CleanupDialog(
  title: Str,
  summary: Str,
  can_confirm: Bool,
  confirm_label: Str,
  is_long: Bool = false,
  on.confirm,
  on.close,
  children: view(),
) {
  <dialog.Dialog class="roomy" aria-label={title} on.close={on.close()}>
    <form class.long={is_long} on.submit={on.confirm()}>
      <hgroup tabindex={if is_long { -1 }} autofocus={is_long}>
        <h2>{title}</h2>
        <p>{summary}</p>
      </hgroup>
      children()
      <footer>
        <button type="button" on.click={on.close()}>"Cancel"</button>
        <button class="primary" disabled={not can_confirm}>
          if can_confirm { {confirm_label} } else { "Nothing to remove" }
        </button>
      </footer>
    </form>
  </dialog.Dialog>
}
