// A gift on its rug, which shows the squares that it covers.
import ../rules/gifts { Gift }
import ../rules/grid { Offset }
import ./brush { square_size }
import ./menagerie
import ./treasury

// A gift by itself. All are drawn to the same scale, in a box that's four squares each way.
pub view GiftPicture(gift: Gift) {
  shape = gift.shape()
  middle_x = midpoint(shape.map(part => Int(part.x)))
  middle_y = midpoint(shape.map(part => Int(part.y)))

  <svg class="gift-picture" viewBox="{middle_x - 80} {middle_y - 80} 160 160" aria-hidden="true">
    <GiftArt gift={gift}/>
  </svg>
}

// A present that hasn't been chosen yet.
pub view Parcel() {
  <svg class="gift-picture" viewBox="-20 -20 200 200" aria-hidden="true">
    <g stroke={brush.ink} stroke-width="1.6" stroke-linejoin="round">
      <path fill={brush.crimson} d="M30 72H130V142H30zM22 52H138V72H22z"/>
      <path fill={brush.gold} d="M70 52H90V142H70zM80 52C20 56 44 -4 80 52C116 -4 140 56 80 52z"/>
      <path fill="none" d="M82 52Q100 62 104 88"/>
      <path fill={brush.cream} d="M102 82l14 4 14 30-20 9-14-30z"/>
      <circle fill={brush.gold} cx="80" cy="50" r="7"/>
      <path fill="none" d="M106 101c-2-9 11-10 10-1q-3 4-1 8M117 112l1 2"/>
    </g>
  </svg>
}

fn midpoint(squares: [Int]) -> Int {
  ((squares.min() else 0) + (squares.max() else 0)) * square_size / 2
}

// The middle of the square that the gift is held by is at the origin.
pub view GiftArt(gift: Gift) {
  shape = gift.shape()
  left = (shape.map(part => Int(part.x)).min() else 0) * square_size - square_size / 2
  top = shape[0].y * square_size - square_size / 2
  rug = rug_path(shape)
  hue = rug_hue(gift)

  <g stroke-linejoin="round" stroke-linecap="round">
    <path class="rug-edge" d={rug} stroke="hsl({hue} 35% 42%)" stroke-width="11"/>
    <path d={rug} fill="hsl({hue} 48% 82%)" stroke="hsl({hue} 48% 82%)" stroke-width="8"/>
    for i, part in shape key i {
      <rect
        x={part.x * square_size - 16}
        y={part.y * square_size - 16}
        width="32"
        height="32"
        rx="3"
        fill="hsl({hue} 52% 87%)"
      />
    }
    <g transform="translate({left} {top})" stroke={brush.ink} stroke-width="1.3">
      <Drawing gift={gift}/>
    </g>
    if gift.demands.has(:wall) { <Back gift={gift}/> }
  </g>
}

// A course of bricks marks the side that has to be against a wall.
view Back(gift: Gift) {
  first = gift.top()[0]
  edge =
    "M{first.x * square_size - 17} {first.y * square_size - 18}h{gift.top().size * square_size - 6}"

  <path d={edge} stroke={brush.ink} stroke-width="5"/>
  <path d={edge} stroke="#d3c7b8" stroke-width="3" stroke-linecap="butt" stroke-dasharray="8 2"/>
}

// A patch for each square, each pair of squares and each block of four. Together they make the
// whole shape with a margin round it, which the rug's thick stroke then rounds off.
fn rug_path(shape: [Offset]) -> Text {
  reach = 13
  var path = ""
  for part in shape {
    for (across, down) in [(0, 0), (1, 0), (0, 1), (1, 1)] {
      corners = [(across, 0), (0, down), (across, down)]
      if not corners.all(((x, y)) => shape.has(Offset { x: part.x + x, y: part.y + y })) {
        continue
      }

      (width, height) = (across * square_size + 2 * reach, down * square_size + 2 * reach)
      path.add(
        "M{part.x * square_size - reach} {part.y * square_size - reach}h{width}v{height}h{-width}z"
      )
    }
  }

  path
}

table rug_hue(gift: Gift) -> Int {
  :giraffe or :cake or :clock                      => 165
  :organ or :crocodile or :telescope               => 350
  :peacock or :python or :cannon                   => 20
  :elephant or :poet or :tapestry                  => 95
  :gondola or :orange_tree or :parrot or :portrait => 205
  :harp or :chandelier or :ice_swan or :cheese     => 265
}

view Drawing(gift: Gift) {
  match gift {
    :giraffe => <menagerie.Giraffe/>
    :peacock => <menagerie.Peacock/>
    :elephant => <menagerie.Elephant/>
    :crocodile => <menagerie.Crocodile/>
    :python => <menagerie.Python/>
    :parrot => <menagerie.Parrot/>
    :poet => <menagerie.Poet/>
    :orange_tree => <menagerie.OrangeTree/>
    :organ => <treasury.Organ/>
    :gondola => <treasury.Gondola/>
    :harp => <treasury.Harp/>
    :chandelier => <treasury.Chandelier/>
    :tapestry => <treasury.Tapestry/>
    :telescope => <treasury.Telescope/>
    :cannon => <treasury.Cannon/>
    :ice_swan => <treasury.IceSwan/>
    :cake => <treasury.Cake/>
    :portrait => <treasury.Portrait/>
    :clock => <treasury.Clock/>
    :cheese => <treasury.Cheese/>
  }
}
