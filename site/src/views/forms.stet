// The fields and checks that the forms have in common.
import text_search
import unicode
import widgets/combobox { MultiSelect, Option }
import ../rules/apps { Market }

// Ids are random, so that two tabs never give out the same one.
pub fn new_id() -> Int { Random.below(1 << 48) }

pub fn is_filled(text: Str) -> Bool { not unicode.trim(text).is_empty() }

pub fn is_same_name(a: Str, b: Str) -> Bool { unicode.name_key(a) == unicode.name_key(b) }

// Keeps a form's field at its saved value unless it has been edited, so that saving the form
// doesn't take back a change from another tab. Each field that starts from the book needs one.
pub view Follow<T: Equal + Copy + Owned>(edit field: T, saved: T) {
  var known: T = saved

  task follow {
    restart on saved

    if @field == @known { @field = saved }
    @known = saved
  }
}

// Picks several out of some things that each have an id and a name.
pub view IdPicker(label: Str, choices: [(Int, Text)], edit ids: List<Int>) {
  var search = ""
  live options = choices.map(((id, name)) => Option { value: "{id}", label: name })

  // A double click's second press would give the focus to the next chip, which a key then removes.
  <div class="picker" on.mousedown={if event.click_count > 1 { event.prevent_default() }}>
    <span>{label}</span>
    <MultiSelect
      aria-label={label}
      chosen={@ids.filter_map(id => @options.first_where(option => option.value == "{id}"))}
      options={@options.filter(option => text_search.contains(option.label, @search))}
      on.mousedown={event.stop_propagation()}
      on.search={@search = value}
      on.change={@ids = value.filter_map(option => option.value.to_int())}
    />
  </div>
}

pub view MarketPicker(label: Str, markets: [Market], edit ids: List<Int>) {
  <IdPicker label={label} choices={markets.map(it => (it.id, it.name))} ids={edit @ids}/>
}
