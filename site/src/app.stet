import widgets/shortcuts
import widgets/toasts
import widgets/tooltips
import ./desk
import ./views/app_screen { AppScreen }
import ./views/places { Section }
import ./views/register { Register }
import ./views/sidebar { Sidebar }
import ./views/backup_dialog { UnreadableNotice }

type Shortcut = undo | redo

const commands = [
  shortcuts.Command { id: Shortcut.undo, label: "Undo", keys: "mod+z" },
  shortcuts.Command { id: Shortcut.redo, label: "Redo", keys: "mod+shift+z" },
]

view Page(app: Int? = none, edit section: Section = :listings, edit listing: Int? = none) at "/" {
  var listener = shortcuts.Listener()

  fn press(key: KeyEvent) {
    match @listener.press(key, commands) else return {
      :undo => desk.step_back()
      :redo => desk.step_forward()
    }
  }

  <div class="shell side" on.keydown={press(event)}>
    <Sidebar app_id={app}/>
    <main class="flow">
      if desk.is_unreadable { <UnreadableNotice/> }
      if app is none {
        <Register/>
      } else if app is some(id)
          and desk.book.owner_of(id) is some(client)
          and desk.book.app(id) is some(found) {
        <AppScreen
          key={id}
          client={client}
          app={found}
          section={edit @section}
          listing_id={edit @listing}
        />
      } else {
        <div class="empty"><p>"That app isn't in this book."</p><a href="?">"See all apps"</a></div>
      }
    </main>
    <toasts.ToastList/>
    <tooltips.Tooltips/>
  </div>
}
