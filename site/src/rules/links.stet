// A match's four choices, as the query of a link. People keep links, so no word here may change.
import url { Param }

import ./choices { Choices }
import ./exchange { Queen }
import ./plans { Plan }
import ./record { Record }
import ./rival { Rival }
import ./seasons { Season }

// What an address's query asks for.
pub type Reading = no_link | unreadable | link(Choices)

table rival_word(rival: Rival) -> Str {
  :careless  => "philippa"
  :shrewd    => "hortensia"
  :merciless => "brunhilde"
}

table sender_word(queen: Queen) -> Str {
  :rival => "her"
  :you   => "you"
}

fn season_word(season: Season?) -> Text {
  if season is some(number) { "{number}" } else { "classic" }
}

// What follows the link's question mark.
pub fn query_for(choices: Choices) -> Text {
  claim never panics
  claim terminates

  url.build_query([
    Param { name: "season", value: season_word(choices.season) },
    Param { name: "plan", value: choices.plan.name },
    Param { name: "rival", value: rival_word(choices.rival) },
    Param { name: "first", value: sender_word(choices.first_sender) },
  ])
}

pub fn read(query: Str) -> Reading {
  claim never panics
  claim terminates

  spec given = url.parse_query(query)
  claim (result == :no_link)
    == every part in given { part.name is not "season" | "plan" | "rival" | "first" }
  claim every choices: Choices { (result == :link(choices)) == spells(given, choices) }

  parts = url.parse_query(query)
  if not parts.any(part => part.name is "season" | "plan" | "rival" | "first") { return :no_link }
  if choices_in(parts) is some(choices) { :link(choices) } else { :unreadable }
}

fn choices_in(parts: [Param]) -> Choices? {
  season = try only_value(parts, "season")
  plan = try only_value(parts, "plan")
  rival = try only_value(parts, "rival")
  first = try only_value(parts, "first")
  Choices {
    season: if season == "classic" { none } else { try seasons.read_season(season) },
    plan: try Plan.from_name(plan),
    rival: try Rival.all.first_where(option => rival_word(option) == rival),
    first_sender: try Queen.all.first_where(queen => sender_word(queen) == first),
  }
}

// This is none if the part is missing or repeated.
fn only_value(parts: [Param], name: Str) -> Text? {
  [part] = parts.filter(part => part.name == name) else return none
  part.value
}

// Each of the four parts is there just once, and names this choice.
spec fn spells(parts: [Param], choices: Choices) -> Bool {
  parts.filter(part => part.name == "season") is [season]
    and parts.filter(part => part.name == "plan") is [plan]
    and parts.filter(part => part.name == "rival") is [rival]
    and parts.filter(part => part.name == "first") is [first]
    and plan.value == choices.plan.name
    and rival.value == rival_word(choices.rival)
    and first.value == sender_word(choices.first_sender)
    and if choices.season is none {
      season.value == "classic"
    } else {
      seasons.read_season(season.value) == choices.season
    }
}

// A friend never gets another match, or a link that can't be read.
pub proof fn a_copied_link_reads_back(record: Record) {
  claim read(query_for(record.choices())) is :link(choices)
    and choices.season == record.season
    and choices.plan == record.plan
    and choices.rival == record.rival
    and choices.first_sender == record.first_sender
}
