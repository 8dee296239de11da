// The figures that sum up an app.
import ./apps { App }
import ./ban_list { BanList, is_banned }
import ./coverage { Target, points }
import ./listings { Field, Listing }
import ./waste

pub data Tally { covered: Int, wanted: Int, covered_points: Int, wanted_points: Int }

pub fn tally(app: App, wanted: [Target]) -> Tally {
  covered = wanted.filter(target => target.is_covered(app.listings))
  Tally {
    covered: covered.size,
    wanted: wanted.size,
    covered_points: points(covered),
    wanted_points: points(wanted),
  }
}

// It's rounded down, so that 100 means everything.
pub fn Tally.percent(self) -> Int {
  if @wanted_points == 0 { 0 } else { @covered_points * 100 / @wanted_points }
}

pub fn wasted_characters(app: App, banned: BanList) -> Int {
  app.listings.sum(listing => waste.wasted_characters(listing, waste.judge(app, listing, banned)))
}

// The fields that the store or the client would reject.
pub fn fields_to_fix(app: App, listing: Listing, banned: BanList) -> Int {
  Field.all.count(field => {
    listing.length_of(field) > app.limits.on_field(field)
      or listing.words_in(field).any(word => is_banned(word, banned))
  })
}
