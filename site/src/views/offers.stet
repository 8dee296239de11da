// The proposals for one listing, each with all that it would gain and lose.
import icons { Icon }
import widgets/toasts
import ../desk
import ../rules/advice { Offer, advise }
import ../rules/apps { App }
import ../rules/book { Client }
import ../rules/flaws { Flaw, described, flaws_in }
import ../rules/listings { Field, Listing }
import ../rules/proposals { Obstacle }
import ../rules/words
import ./effects { EffectPreview }
import ./parts { Counter, MarkedText }

pub view Offers(client: Client, app: App, listing: Listing) {
  live found = advise(app, listing, client.banned)

  <section class="stack offers" aria-label="Proposals" tabindex="-1">
    for field in [Field.title, :subtitle] {
      <FixByHand field={field} found={flaws_in(listing, field, app.limits, client.banned)}/>
    }
    for i, offer in @found.offers key i {
      <OfferCard app={app} before={listing} offer={offer} is_first={i == 0}/>
    }
    if @found.offers.is_empty() {
      <div class="panel stack no-offer">
        <h2>"Nothing to propose"</h2>
        if @found.obstacle is some(obstacle) {
          <p class="alert warning">{explained(obstacle, app.limits.keywords)}</p>
        } else if app.phrases.is_empty() {
          <p class="muted">"Add some phrases, and proposals for this listing will appear here."</p>
        } else {
          <p class="muted">
            "No change was found that would cover more within the limits and the bans."
          </p>
        }
      </div>
    }
  </section>
}

fn explained(obstacle: Obstacle, limit: Int) -> Text {
  match obstacle {
    :pinned_and_banned(word) => "“{word}” is both pinned and banned. Unpin it, or lift the ban."
    :no_room(length) => "The pinned words alone take {length} of {limit} characters. Unpin some."
  }
}

// A proposal only ever adds to a title or a subtitle, so it can't repair one.
view FixByHand(field: Field, found: [Flaw]) {
  if found.is_empty() { return }
  <p class="alert warning by-hand">"Fix the {field.name} by hand. It {described(found)}."</p>
}

fn heading(offer: Offer) -> Text {
  if offer.field != :keywords { return "Room in the {offer.field.name}" }
  if offer.is_trade { "A trade to consider" } else { "Better keywords" }
}

view OfferCard(app: App, before: Listing, offer: Offer, is_first: Bool) {
  live dropped =
    words.distinct(before.keywords).filter(word => not offer.listing.keywords.has(word))

  fn accept() {
    toasts.show("Changed the {offer.field.name} of {before.language}.", kind: :success)
    desk.save_listing(app.id, offer.listing)
  }

  <article class="panel stack offer">
    <h2><Icon name={icons.lightbulb}/>{heading(offer)}</h2>
    <p class="proposed" dir="auto">
      <MarkedText
        text={offer.listing.text_of(offer.field)}
        is_marked={word => not before.holds(word)}
        wraps_at_punctuation
      >
        view mark(word) { <ins>{word}</ins> }
      </MarkedText>
    </p>
    <Counter
      length={offer.listing.length_of(offer.field)}
      limit={app.limits.on_field(offer.field)}
    />
    if not @dropped.is_empty() { <p class="dropped muted">"Drops {@dropped.join(", ")}."</p> }
    if offer.field != :keywords {
      <p class="muted">"People read this field, so reword it afterward if you need to."</p>
    }
    <EffectPreview effect={offer.effect}/>
    // The second half of a double click would accept the next offer, unread.
    <button class.primary={is_first} on.click={if event.click_count <= 1 { accept() }}>
      if offer.is_trade {
        "Make this trade"
      } else if offer.field == :keywords {
        "Use these keywords"
      } else {
        "Use this {offer.field.name}"
      }
    </button>
  </article>
}
