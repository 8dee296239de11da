// The most valuable phrases, across all apps, that a listing misses by a single word.
import ../desk
import ../rules/standings { NearMiss, near_misses }
import ./parts { AppIcon }
import ./places

const shown_count = 6

pub view NearMisses() {
  live all = desk.book.clients.flat_map(
    client => client.apps.flat_map(app => near_misses(app, client.banned))
  )
  live best = @all.sorted_by(miss => -miss.points)

  if @best.is_empty() { return }
  <section class="stack">
    <hgroup>
      <h2>"One word away"</h2>
      <p>"The most valuable phrases that a listing misses by a single word."</p>
    </hgroup>
    <div class="misses">
      for i, miss in @best[..min(shown_count, @best.size)] key i { <Card miss={miss}/> }
    </div>
  </section>
}

view Card(miss: NearMiss) {
  <a class="panel miss" href={places.of_listing(miss.app_id, miss.gap.listing_id)}>
    <span class="tiles" dir="auto">
      for i, word in miss.words key i {
        if miss.gap.missing.has(word) {
          <mark>{word}</mark>
        } else {
          <span class="earning">{word}</span>
        }
        " "
      }
    </span>
    <b>"+{miss.points.with_commas()}"</b>
    <small>
      <AppIcon name={miss.app_name} id={miss.app_id}/>"{miss.app_name}, {miss.gap.language}"
    </small>
  </a>
}
