import site
import widgets/toasts
import widgets/tooltips
import ./desk
import ./views/app_screen { AppScreen }
import ./views/places { Section }
import ./views/register { Register }
import ./views/sidebar { Sidebar }

const config = site.Config { base: "./" }

view Page(app: Int? = none, edit section: Section = :listings, edit listing: Int? = none) at "/" {
  <div class="shell side">
    <Sidebar app_id={app}/>
    <main class="flow">
      if app is none {
        <Register/>
      } else if app is some(id)
          and desk.book.owner_of(id) is some(client)
          and desk.book.app(id) is some(found) {
        <AppScreen
          key={id}
          client={client}
          app={found}
          section={edit @section}
          listing_id={edit @listing}
        />
      } else {
        <div class="empty"><p>"That app isn't in this book."</p><a href="?">"See all apps"</a></div>
      }
    </main>
    <toasts.ToastList/>
    <tooltips.Tooltips/>
  </div>
}
