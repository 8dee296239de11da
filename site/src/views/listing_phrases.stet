// The phrases that are wanted where one listing counts, and which of them it covers.
import ../rules/apps { App, Phrase }
import ../rules/ban_list { BanList, banned_among }
import ../rules/coverage { covers, is_up_to, is_wanted_of, missing_words }
import ../rules/listings { Listing }
import ../rules/words { Word }
import ./parts { MarkedText }

table Shelf | label: Str {
  covered   | "Covered by this listing"
  open      | "Still open"
  blocked   | "Blocked by a ban"
  elsewhere | "Covered by other listings"
}

fn shelf_of(phrase: Phrase, app: App, listing: Listing, banned: BanList) -> Shelf {
  if covers(listing, phrase) { return :covered }
  if not app.markets.any(market => is_up_to(listing, app, phrase, market)) { return :elsewhere }
  if phrase.has_banned_word(banned) { :blocked } else { :open }
}

pub view ListingPhrases(app: App, listing: Listing, banned: BanList) {
  live wanted = app.phrases.filter(it => is_wanted_of(listing, app, it)).sorted_by(it => -it.score)
  live shelved = @wanted.map(phrase => (shelf_of(phrase, app, listing, banned), phrase))

  <section class="panel stack" aria-label="This listing's phrases">
    if @wanted.is_empty() {
      <p class="muted">"No phrase is wanted in a market where this listing counts."</p>
    }
    for shelf in Shelf.all {
      phrases = @shelved.filter_map(((place, phrase)) => if place == shelf { phrase } else { none })
      if phrases.is_empty() { continue }
      <div class="shelf-{shelf.name}">
        <h3>
          "{shelf.label} ({phrases.size}) "
          if shelf == :blocked {
            <small>"The marked words are banned."</small>
          } else if shelf != :covered {
            <small>"The marked words are missing here."</small>
          }
        </h3>
        <ul>
          for phrase in phrases key phrase.wording.text {
            marked = if shelf == :blocked {
              banned_among(phrase.wording.words, banned)
            } else {
              missing_words(listing, phrase)
            }
            <Chip phrase={phrase} marked={marked}/>
          }
        </ul>
      </div>
    }
  </section>
}

view Chip(phrase: Phrase, marked: [Word]) {
  <li dir="auto">
    <MarkedText text={phrase.wording.text} is_marked={word => marked.has(word)}>
      view mark(word) { <mark>{word}</mark> }
    </MarkedText>
    " "<small>{phrase.score.with_commas()}</small>
  </li>
}
