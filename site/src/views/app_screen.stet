// Everything about one app.
import icons { Icon }
import widgets/tabs
import ../rules/apps { App }
import ../rules/book { Client }
import ../rules/changes as rules
import ../rules/coverage
import ../rules/summary
import ./parts { AppIcon }
import ./places { Section }
import ./workbench { Workbench }
import ./changes { Changes }
import ./markets { Markets }
import ./phrases { Phrases }
import ./app_dialog { AppDialog }
import ./bans { Bans }

pub view AppScreen(client: Client, app: App, edit section: Section, edit listing_id: Int?) {
  var is_editing = false

  // The ticks of Changes are kept here, to outlast a visit to another section.
  var unticked: List<Int> = []
  live pending_ids = rules.pending(app).map(listing => listing.id)

  // A listing that has been Live starts with a tick when it's changed again.
  task forget_ticks {
    restart on @pending_ids

    @unticked.retain(id => @pending_ids.has(id))
  }

  <title>"{app.name} · Keyword Book"</title>
  <header>
    <div class="row identity">
      <AppIcon name={app.name} id={app.id}/>
      <hgroup><h1>{app.name}</h1><p>{client.name}</p></hgroup>
      <button
        class="ghost icon"
        aria-label="App settings"
        data-tip="App settings"
        on.click={@is_editing = true}
      >
        <Icon name={icons.settings}/>
      </button>
    </div>
    <Figures client={client} app={app}/>
  </header>
  if @is_editing {
    <AppDialog key={app.id} app={app} owner={client.name} on.close={@is_editing = false}/>
  }
  <div class="stack">
    <tabs.Tabs
      id="sections"
      aria-label="Sections"
      items={Section.all}
      selected={@section}
      on.select={@section = value}
    >
      view label(it) { {it.label} }
    </tabs.Tabs>
    <tabs.Panel id="sections" class="stack">
      match @section {
        :listings => <Workbench client={client} app={app} listing_id={edit @listing_id}/>
        :changes => <Changes client={client} app={app} unticked={edit @unticked}/>
        :phrases => <Phrases client={client} app={app}/>
        :markets => <Markets app={app}/>
        :bans => <Bans client={client}/>
      }
    </tabs.Panel>
  </div>
}

view Figures(client: Client, app: App) {
  live tally = summary.tally(app, coverage.targets(app))

  <dl class="figures">
    <div><dt>"Value covered"</dt><dd>"{@tally.percent()}%"</dd></div>
    <div
      tabindex="0"
      data-tip="A phrase earns its score in each market where it's wanted and covered."
    >
      <dt>"Points"</dt>
      <dd>
        "{@tally.covered_points.with_commas()} "
        <small>"of {@tally.wanted_points.with_commas()}"</small>
      </dd>
    </div>
    <div>
      <dt>"Wasted characters"</dt><dd>"{summary.wasted_characters(app, client.banned)}"</dd>
    </div>
  </dl>
}
