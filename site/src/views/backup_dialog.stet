// Takes the book out of the browser, brings one in, or starts a new one.
import browser
import json
import router
import uploads
import widgets/dialog
import widgets/toasts
import ../desk
import ../example { example_book }
import ../rules/book { Book, read_backup }
import ./frames { FormDialog }

data Replacement { book: Book, question: Text }

pub view BackupDialog(on.close) {
  var is_refused = false
  var replacement: Replacement? = none

  fn ask_to_open(other: Book, question: Str) {
    @replacement = Replacement { book: other, question }
  }

  fn open_book(other: Book) {
    desk.replace_book(other)
    toasts.show("The book was replaced. Undo brings back the old one.")
    router.push("?")
    on.close()
  }

  action restore(file: File) {
    skip if running

    found = read_backup(await Files.read_text(file) else "")
    @is_refused = found is none
    if found is some(other) { ask_to_open(other, "Restore this backup?") }
  }

  <dialog.Dialog aria-label="Backups" on.close={on.close()}>
    <div class="stack">
      <hgroup>
        <h2>"Backups"</h2>
        <p>
          "The book is saved only in this browser. Download it to keep it safe, or to hand it to a colleague."
        </p>
      </hgroup>
      <button
        class="primary"
        on.click={Files.download(File([json.encode(desk.book)], "keyword-book.json"))}
      >
        "Download a backup"
      </button>
      <uploads.DropZone class="empty" on.files={if value.first() is some(file) { restore(file) }}>
        <uploads.FileButton
          accept=".json"
          multiple={false}
          on.files={if value.first() is some(file) { restore(file) }}
        >
          "Restore a backup"
        </uploads.FileButton>
        <small>"or drop one here"</small>
      </uploads.DropZone>
      if @is_refused {
        <p class="alert danger" role="alert">
          "That file isn't a backup that this page can read. Nothing was changed."
        </p>
      }
      <div class="row" style.column-gap="1.25rem">
        <button class="link" on.click={ask_to_open(Book { clients: [] }, "Start an empty book?")}>
          "Start an empty book"
        </button>
        <button class="link" on.click={ask_to_open(example_book(), "Load the examples?")}>
          "Load the examples"
        </button>
        <button class="end" on.click={on.close()}>"Close"</button>
      </div>
    </div>
  </dialog.Dialog>

  if @replacement is some(asked) {
    <FormDialog
      title={asked.question}
      can_save
      save_label="Replace the book"
      on.save={open_book(asked.book)}
      on.close={@replacement = none}
    >
      <p>"It replaces every app that's in this book."</p>
    </FormDialog>
  }
}

pub view UnreadableNotice() {
  <p class="alert danger" role="alert">
    <span>
      "The book that's saved in this browser can't be read, so these are the examples. Before you change anything, "
      <button
        class="link"
        on.click={Files.download(File([desk.saved_text()], "unreadable-book.json"))}
      >
        "download what was saved"
      </button>
    </span>
  </p>
}
