import codec
import json
import sha256

fn every_deal(plan: Plan) -> List<Deal> { List.filled_by(999, index => Deal(plan, index + 1)) }

fn heirloom_of(deal: Deal) -> Placement { deal.heirloom() else panic("a season has an heirloom") }

test "Classic has empty palaces, and offers every gift" {
  deal = Deal(each(Plan.all), none)
  expect deal.heirloom() is none and Gift.all.all(gift => deal.offers(gift))
}

test "every season offers fifteen gifts, and each of them has at least three places" {
  set_time_limit(120s)
  for deal in every_deal(each(Plan.all)) {
    offered = Gift.all.filter(gift => deal.offers(gift))
    expect offered.size == 15 and deal.sold_out.size == 4 and deal.palace.displays.size == 1
    expect offered.all(gift => deal.palace.places_for(gift).size >= 3)
  }
}

test "no two seasons deal the same gifts, and every gift has its turn as the heirloom and sold out" {
  set_time_limit(120s)
  deals = every_deal(each(Plan.all))
  cards = deals.map(deal => (heirloom_of(deal).gift, Gift.all.map(gift => deal.offers(gift))))
  expect Set.of(cards).size == 999
  for gift in Gift.all {
    expect deals.count(deal => heirloom_of(deal).gift == gift) > 1
    expect deals.count(deal => deal.sold_out.has(gift)) > 1
  }
}

// If this fails, saved seasons would be replayed in other palaces, and lose their moves.
test "every season still deals what it did when seasons were introduced" {
  set_time_limit(120s)
  (plan, digest) = each(
    (Plan.summer, "8dec6188877ebbd6"),
    (Plan.winter, "4c82137f35ba7a71"),
    (Plan.folly, "9a50495ab3523939"),
  )
  deals = every_deal(plan).map(deal => json.encode(heirloom_of(deal)) + json.encode(deal.sold_out))
  expect codec.hex(sha256.sha256(deals.join("\n"))[..8]) == digest
}
