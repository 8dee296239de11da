import icons { Icon }
import ../desk
import ./parts { AppIcon }
import ./places
import ./backup_dialog { BackupDialog }

pub view Sidebar(app_id: Int?) {
  var shows_backups = false

  <header>
    <a class="brand" href="?"><Icon name={icons.book_open_text}/>"Keyword Book"</a>
    <nav class="wide-only" aria-label="Apps">
      <a href="?" aria-current={if app_id is none { "page" }}>
        <Icon name={icons.layout_list}/>"All apps"
      </a>
      for client in desk.book.clients {
        <p class="client-name">{client.name}</p>
        for app in client.apps {
          <a href={places.of_app(app.id)} aria-current={if app.id == app_id { "page" }}>
            <AppIcon name={app.name} id={app.id}/>
            {app.name}
          </a>
        }
      }
    </nav>
    <div class="row tools">
      <button
        class="ghost"
        aria-label="Undo"
        disabled={not desk.can_undo}
        on.click={desk.step_back()}
      >
        <Icon name={icons.undo_2}/><span class="wide-only">"Undo"</span>
      </button>
      <button
        class="ghost icon"
        aria-label="Redo"
        data-tip="Redo"
        disabled={not desk.can_redo}
        on.click={desk.step_forward()}
      >
        <Icon name={icons.redo_2}/>
      </button>
      <button
        class="ghost icon end"
        aria-label="Backups"
        data-tip="Backups"
        on.click={@shows_backups = true}
      >
        <Icon name={icons.archive}/>
      </button>
    </div>
  </header>
  if @shows_backups { <BackupDialog on.close={@shows_backups = false}/> }
}
