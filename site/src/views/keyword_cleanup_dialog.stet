// Previews Clean up all, the cleanup of an app's keyword fields, and carries it out.
import icons { Icon }
import widgets/toasts
import ../desk
import ../rules/apps { App }
import ../rules/book { Client }
import ../rules/coverage
import ../rules/keyword_cleanup { Sweep, cleaned, has_wanted_phrase }
import ../rules/listings { Listing }
import ../rules/waste { Verdict }
import ../rules/words { Word }
import ./effects { EffectPreview }
import ./frames { CleanupDialog }

pub view KeywordCleanupDialog(client: Client, app: App, on.close) {
  var sweep = Sweep {}
  live after = cleaned(app, client.banned, @sweep)
  live freed = keyword_characters(app.listings) - keyword_characters(@after)

  fn clean_up() {
    toasts.show("Freed {@freed.with_noun("character", "characters")}.", kind: :success)
    desk.clean_up_keywords(app.id, client.banned, @sweep)
    on.close()
  }

  <CleanupDialog
    title="Clean up keywords"
    summary="This sweeps every keyword field of {app.name}. Pinned words always stay."
    can_confirm={@freed != 0}
    confirm_label="Free {@freed.with_noun("character", "characters")}"
    on.confirm={clean_up()}
    on.close={on.close()}
  >
    <div class="kinds">
      <Kind verdict={:repeated} is_on={edit @sweep.repeated}/>
      <Kind verdict={:banned} is_on={edit @sweep.banned}/>
      <Kind verdict={:unused} is_on={edit @sweep.unused}/>
      <Kind verdict={:stranded} is_on={edit @sweep.stranded}/>
    </div>
    <dl class="swept">
      for i, before in app.listings {
        <Swept before={before} after={@after[i]}/>
        if not has_wanted_phrase(app, before) {
          <dd class="spared muted">
            "No phrase is wanted in a market where this listing counts, so none of its words is removed as unused or stranded."
          </dd>
        }
      }
    </dl>
    <EffectPreview effect={coverage.effect(app, @after)}/>
  </CleanupDialog>
}

fn keyword_characters(all: [Listing]) -> Int { all.sum(listing => listing.length_of(:keywords)) }

view Kind(verdict: Verdict, edit is_on: Bool) {
  <label>
    <input type="checkbox" aria-label="{verdict.label} words" checked={edit @is_on}/>
    <span>"{verdict.label} words"<small>{verdict.meaning}</small></span>
  </label>
}

view Swept(before: Listing, after: Listing) {
  <dt>{before.language}</dt>
  <dd>
    for i, word in before.keywords key i {
      // Where only one copy of a word stays, it's the first.
      if copies(word, before.keywords[..i]) >= copies(word, after.keywords) {
        <del>{word}</del>
      } else {
        <span>
          if before.pinned.has(word) { <Icon name={icons.pin}/> }{word}
        </span>
      }
    }
  </dd>
}

fn copies(word: Word, among: [Word]) -> Int { among.count(other => other == word) }
