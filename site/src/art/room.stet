// An empty palace, seen from above. The floor's top left corner is at the origin.
import ../rules/grid { Rotation, Square }
import ../rules/plans { Plan, Tile }
import ./brush { Line, gold, square_size, wood }

pub const wall_thickness = 14
pub const width = grid.columns * square_size + 2 * wall_thickness
pub const height = grid.rows * square_size + 2 * wall_thickness
pub const view_box = "{-wall_thickness} {-wall_thickness} {width} {height}"

// The middle of a square, as SVG writes a point.
pub fn middle(square: Square) -> Text { middle_of_all([square]) }

fn middle_of_all(squares: [Square]) -> Text {
  x = squares.sum(square => Int(square.x)) * square_size / squares.size
  y = squares.sum(square => Int(square.y)) * square_size / squares.size
  "{x + square_size / 2} {y + square_size / 2}"
}

// The square that's at a point of the picture, which is given as a share of its width and height.
pub fn square_at(across: F64, down: F64) -> Square? {
  Square {
    x: try grid.Column.of(try squares_along(across, width)),
    y: try grid.Row.of(try squares_along(down, height)),
  }
}

fn squares_along(share: F64, length: Int) -> Int? {
  ((share * F64(length) - F64(wall_thickness)) / F64(square_size)).floor().to_int()
}

// A path that fills these squares.
pub fn area(squares: [Square]) -> Text {
  outline = "h{square_size}v{square_size}h{-square_size}z"
  squares.map(square => "M{square.x * square_size} {square.y * square_size}{outline}").join("")
}

pub view Room(plan: Plan) {
  floor = grid.all_squares().filter(square => plan.is_floor(square))

  <g class="room">
    <rect
      class="walls"
      x={1 - wall_thickness}
      y={1 - wall_thickness}
      width={width - 2}
      height={height - 2}
      rx="4"
    />
    <path class="skirting" d={area(floor)}/>
    <path fill="#f4ead2" d={area(floor)}/>
    <path class="sunlit" d={area(plan.squares_of(:sunlit))}/>
    <path class="warm" d={area(plan.squares_of(:warm))}/>
    <path class="domed" d={area(plan.squares_of(:domed))}/>
    <path fill="#7a5a2014" d={area(floor.filter(square => (square.x + square.y) % 2 == 0))}/>
    <Line d={area(floor)} color="#7a5a2026" width={0.7}/>
    for square in plan.squares_of(:sunlit) key middle(square) {
      <Sunlight plan={plan} square={square}/>
    }
    <g transform="translate({middle_of_all(plan.squares_of(:domed))})"><Dome/></g>
    for square in plan.squares_of(:hearth) key middle(square) {
      <g transform="translate({middle(square)})"><Fire/></g>
    }
  </g>
}

// A sunlit square has a window in each wall that it touches.
view Sunlight(plan: Plan, square: Square) {
  for side in Rotation.all {
    if plan.ends_at(square, grid.up.rotated(side)) {
      <g transform="translate({middle(square)}) rotate({side.degrees})">
        <path fill="#fffbdc" opacity="0.7" d="M-13-20h12l-1 34h-15zM1-20h12l4 34H2z"/>
        <path fill="#c6ecfb" stroke="#fffaec" stroke-width="1.5" d="M-14-30H0v9h-14zM0-30h14v9H0z"/>
      </g>
    }
  }
}

view Dome() {
  <circle r="37" fill="#dcf0f7" fill-opacity="0.5" stroke="#5f9ab5" stroke-width="2"/>
  for petal in 0..12 {
    <path
      d="M0-8Q9-24 0-35Q-9-24 0-8"
      fill="none"
      stroke="#7db1c9"
      transform="rotate({petal * 30})"
    />
  }
  <circle r="7" fill={gold} stroke="#5f9ab5"/>
}

view Fire() {
  <rect x="-20" y="-20" width="40" height="40" fill="#b9aa92"/>
  <path fill="#2a1712" d="M-16 17V-2a16 15 0 0 1 32 0V17z"/>
  <g class="flame">
    <path fill="#f2691f" d="M0-14c2 8 6 8 7 3c8 14 4 23-7 23s-14-9-7-18c2 4 5 0 7-8z"/>
    <path fill="#ffd557" d="M0-2c7 7 7 14 0 14s-6-7 0-14z"/>
  </g>
  <Line d="M-11 14l22-3M-11 11l22 3" color={wood} width={3.5}/>
}

pub view Door(plan: Plan) {
  <g class="door" transform="translate({middle(plan.doorway())})">
    <rect x="-17" y="19" width="34" height="15" fill="#f4ead2"/>
    <path fill="#b02b3f" stroke={gold} stroke-width="1.5" d="M-13 35V0a13 13 0 0 1 26 0V35"/>
    <path fill={gold} d="M-6 26l-2-10 5 4 3-6 3 6 5-4-2 10z"/>
    <Line d="M-19 18V34M19 18V34" color={gold} width={5.0}/>
  </g>
}
