// What the drawings share. A gift is drawn upright, from the top left corner of its outline.

// The width of one square of the floor.
pub const square_size = 40

pub const ink: Literal = "#35211a"
pub const gold: Literal = "#eab94e"
pub const wood: Literal = "#96592f"
pub const dark_wood: Literal = "#633820"
pub const crimson: Literal = "#bb3042"
pub const cream: Literal = "#fffaec"
pub const skin: Literal = "#f7d6bb"

// A thick line with an ink outline, such as a neck or a trunk.
pub view Tube(d: Str, color: Literal, width: F64) {
  <path d={d} fill="none" stroke-width={width + 2.6}/>
  <path d={d} fill="none" stroke={color} stroke-width={width}/>
}

// A line with no outline. A stroke of no length, as in "M5 5h0", makes a dot.
pub view Line(d: Str, color: Literal = ink, width: F64 = 1.3) {
  <path d={d} fill="none" stroke={color} stroke-width={width}/>
}
