// Where things are on the page, for the code that scrolls to them.
import ./rules/exchange { Queen }

pub fn floor_id(queen: Queen) -> HtmlName { "floor-{queen.name}" }
