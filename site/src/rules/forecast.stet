// Which side a neighbor would take, worked out quickly enough to follow a drag.
import ./dictionary { Dictionary }
import ./fence { Fence, Side }
import ./lawn { Lawn }
import ./season { Season }
import ./strategy { choose_side, words_on }

pub type Forecast { lawn: Lawn, within_reach: List<Text> }

pub fn Forecast.new(season: Season, dictionary: Dictionary) -> Forecast {
  claim every fence: Fence {
    result.pick(fence) == choose_side(season.neighbor.vocabulary(dictionary), season.lawn, fence)
  }

  within_reach = words_on(season.neighbor.vocabulary(dictionary), season.lawn)
  Forecast { lawn: season.lawn, within_reach }
}

pub fn Forecast.pick(self, fence: Fence) -> Side { choose_side(@within_reach, @lawn, fence) }

// A player who trusts the forecast is never left the side that it gave to the neighbor.
pub fn comes_true(take season: Season, dictionary: Dictionary, fence: Fence) -> Bool {
  claim succeeds and result

  if season.phase is not :fencing { return true }
  eyed = Forecast(season, dictionary).pick(fence)
  season.divide(dictionary, fence)
  season.phase is :spelling(_, your_side) and your_side != eyed
}
