// The figures that sum up an app.
import ./apps { App }
import ./ban_list { BanList }
import ./coverage { Target, points }
import ./waste

pub data Tally { covered: Int, wanted: Int, covered_points: Int, wanted_points: Int }

pub fn tally(app: App, wanted: [Target]) -> Tally {
  covered = wanted.filter(target => target.is_covered(app.listings))
  Tally {
    covered: covered.size,
    wanted: wanted.size,
    covered_points: points(covered),
    wanted_points: points(wanted),
  }
}

// It's rounded down, so that 100 means everything.
pub fn Tally.percent(self) -> Int {
  if @wanted_points == 0 { 0 } else { @covered_points * 100 / @wanted_points }
}

pub fn wasted_characters(app: App, banned: BanList) -> Int {
  app.listings.sum(listing => waste.wasted_characters(listing, waste.judge(app, listing, banned)))
}
