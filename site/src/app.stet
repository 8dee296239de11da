import site
import ./views/register { Register }
import ./views/sidebar { Sidebar }

const config = site.Config { base: "./" }

// The place in the book is kept in the query string, so that any static host can serve the page.
view Page(app: Int? = none) at "/" {
  <div class="shell side">
    <Sidebar app_id={app}/>
    <main class="flow"><Register/></main>
  </div>
}
