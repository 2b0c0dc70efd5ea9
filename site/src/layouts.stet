// Where things are on the page, for the code that scrolls to them.
import ./rules/exchange { Queen }

pub fn floor_id(queen: Queen) -> HtmlName { "floor-{queen.name}" }

// Only layouts.css says when a layout applies. Its queries are read here when the page is built.
const sheet: Str = embed "layouts.css"
const desk_between = query_under("Desk between") else panic("layouts.css has this layout")

// The media query on the line after the comment that has this title.
fn query_under(title: Str) -> Text? {
  (_, rule) = sheet.cut_text("/* {title} */\n@media ")
  (query, _) = (try rule).cut_text(" \{")
  query
}

pub fn is_desk_between() -> Bool { Window.matches_media(desk_between) }
