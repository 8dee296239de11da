// The dialogs that add many phrases, and edit one.
import unicode
import widgets/toasts
import ../desk
import ../rules/apps { App, Phrase, Score }
import ../rules/phrase_list { read_list }
import ../rules/words { Wording }
import ./forms { Follow, MarketPicker }
import ./frames { FormDialog, NoticeDialog }

const score_hint = "A whole number from 1 to 1,000,000, on any scale that you like."

pub view AddPhrases(app: App, on.close) {
  var text = ""
  var score: Score? = 50
  var market_ids = app.markets.map(market => market.id)
  live list = read_list(@text)

  fn save() {
    desk.add_phrases(app.id, @list.entries, @score else return, @market_ids)
    on.close()
  }

  <FormDialog
    title="Add phrases"
    can_save={
      not @list.entries.is_empty() and @list.unreadable_lines.is_empty() and @score is not none
    }
    save_label="Add {@list.entries.size.with_noun("phrase", "phrases")}"
    on.save={save()}
    on.close={on.close()}
  >
    <label>
      "One phrase on each line"
      <textarea
        aria-label="One phrase on each line"
        class="tall"
        dir="auto"
        placeholder="rain sounds, 80"
        value={edit @text}
      ></textarea>
      <small>"Put a score after a comma, or paste two columns from a spreadsheet."</small>
    </label>
    if @list.unreadable_lines.first() is some(line) {
      <p class="alert warning">
        "Line {line} should be one phrase, and then perhaps a comma and a whole number."
      </p>
    }
    <ScoreField label="Score for lines that have none" score={edit @score}/>
    <WantedIn app={app} ids={edit @market_ids}/>
  </FormDialog>
}

pub view EditPhrase(app: App, phrase: Phrase, on.close) {
  var text: Text = phrase.wording.text
  var score: Score? = phrase.score
  var market_ids: List<Int> = phrase.market_ids

  // Another tab's change may only arrive as the form is sent.
  var was_too_late = false
  live draft = drafted(@text, @score, @market_ids)
  live is_taken = @draft is some(it)
    and it.wording.words != phrase.wording.words
    and app.phrase(it.wording) is not none

  fn save() {
    @was_too_late = not desk.save_phrase(app.id, phrase.wording, @draft else return)
    if not @was_too_late { on.close() }
  }

  fn delete() {
    @was_too_late = not desk.delete_phrase(app.id, phrase.wording)
    if @was_too_late { return }
    toasts.show("Deleted “{phrase.wording.text}”. Undo brings it back.")
    on.close()
  }

  if not @was_too_late and app.phrase(phrase.wording) is some(saved) {
    <Follow field={edit @text} saved={saved.wording.text}/>
    <Follow field={edit @score} saved={saved.score}/>
    <Follow field={edit @market_ids} saved={saved.market_ids}/>
  } else {
    <NoticeDialog
      title="Edit the phrase"
      notice="“{phrase.wording.text}” has been changed or deleted since you opened it."
      on.close={on.close()}
    />
    return
  }
  <FormDialog
    title="Edit the phrase"
    can_save={@draft is not none and not @is_taken}
    can_delete
    on.save={save()}
    on.delete={delete()}
    on.close={on.close()}
  >
    <label>"Words" <input dir="auto" value={edit @text}/></label>
    if @is_taken {
      <p class="alert warning">"This app already has that phrase."</p>
    }
    <ScoreField label="Value score" score={edit @score}/>
    <WantedIn app={app} ids={edit @market_ids}/>
  </FormDialog>
}

fn drafted(text: Str, score: Score?, market_ids: [Int]) -> Phrase? {
  wording = Wording(unicode.trim(text))
  if wording.words.is_empty() { return none }
  Phrase { wording, score: try score, market_ids }
}

view ScoreField(label: Str, edit score: Score?) {
  <label>
    {label}
    <input aria-label={label} inputmode="numeric" value={edit @score}/>
    <small class.danger={@score is none}>{score_hint}</small>
  </label>
}

view WantedIn(app: App, edit ids: List<Int>) {
  <MarketPicker label="Wanted in" markets={app.markets} ids={edit @ids}/>
  if @ids.is_empty() {
    <p class="alert">"A phrase earns nothing until it's wanted in a market."</p>
  }
}
