// What a match starts with. A season is saved and shared by its number alone, so no change here
// may alter what a number deals.
import random

import ./fair_start
import ./gifts { Gift }
import ./palace { Palace }
import ./placement { Placement }
import ./plans { Plan }

pub const last_season = 999
pub type Season = Int where 1 <= it <= last_season

// A season's number, as it's typed in New match or written in a link.
pub fn read_season(typed: Str) -> Season? { Season.of(try typed.trim().to_int()) }

const gifts_sold_out = 4

// Both queens start with this palace, which has the heirloom in it if there is one.
pub type Deal { pub readonly palace: Palace, pub readonly sold_out: List<Gift> }
  claim @palace.displays.size <= 1
  claim any gift: Gift {
    @palace.displays.first()?.gift != gift and not @sold_out.has(gift)
  }

// With no season, it's Classic.
pub fn Deal.new(plan: Plan, season: Season?) -> Deal {
  claim never panics
  claim terminates
  claim result.palace.plan == plan
  claim if season is none {
    result.palace.displays.is_empty() and result.sold_out.is_empty()
  }

  claim if season is not none {
    result.heirloom() is some(heirloom)
      and not result.sold_out.has(heirloom.gift)
      and result.sold_out.size == 4
      and result.sold_out.all_distinct(gift => gift)
  }

  claim if season is not none {
    every gift: Gift {
      if result.offers(gift) { result.palace.places_for(gift).size >= 3 }
    }
  }

  number = season else return Deal { palace: Palace(plan), sold_out: [] }
  lot = lots[number - 1]
  var rng = random.stream(number, Int(plan))
  palace = fair_start.palace_with(lot.heirloom, plan, edit rng)
  Deal { palace, sold_out: lot.sold_out }
}

pub fn Deal.heirloom(self) -> Placement? { @palace.displays.first() }

// Whether the gift is in the catalog when the match begins.
pub fn Deal.offers(self, gift: Gift) -> Bool {
  @heirloom()?.gift != gift and not @sold_out.has(gift)
}

// The gifts that a season keeps out of the catalog, on every floor plan.
data Lot { heirloom: Gift, sold_out: List<Gift> }
  where sold_out is [a, b, c, d]
    and Int(a) < Int(b) < Int(c) < Int(d)
    and not sold_out.has(heirloom)

const lots: List<Lot> = draw_lots()

// A lot that has come up before is drawn again, so no two seasons are alike.
fn draw_lots() -> List<Lot> {
  var drawn = List<Lot>(), seen = Set<Lot>(), rng = random.new(0)
  while drawn.size < last_season {
    gifts = rng.sample(Gift.all, 1 + gifts_sold_out)
    lot = Lot { heirloom: gifts[0], sold_out: gifts[1..].sorted_by(gift => Int(gift)) }
    if seen.has(lot) { continue }
    seen.add(lot)
    drawn.push(lot)
  }

  drawn
}
