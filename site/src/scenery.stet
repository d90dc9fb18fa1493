// The sheet of paper, and the meadow that it lies in.
import random
import ./geometry { Point, paper, paper_height, paper_width }

type Sight = tuft | daisy | clover | pebble | bush
data Planting { sight: Sight, at: Point, size: F64, angle: F64 }

const plantings = plant_meadow()

// The plants wind outward as a sunflower's seeds do, which spreads them evenly. They're larger
// farther out, where they're only seen from a distance.
fn plant_meadow() -> List<Planting> {
  var dice = random.new(7), planted = List<Planting>()
  for i in 0..230 {
    distance = 100.0 + 2.2 * F64(i) + 0.016 * F64(i * i)
    at = paper.middle() + Point.toward(137.5 * F64(i) + 14.0 * dice.float(), distance)
    is_clear = (at.x - paper.middle().x).abs() > 128.0 or (at.y - paper.middle().y).abs() > 98.0
    sights: List<Sight> = [:tuft, :tuft, :tuft, :daisy, :daisy, :clover, :pebble, :bush]
    sight = sights[dice.below(if distance < 240.0 { sights.size - 1 } else { sights.size })]
    size = (0.8 + 0.4 * dice.float()) * (0.6 + distance / 330.0)
    if is_clear {
      planted.push(Planting { sight, at, size, angle: 40.0 * dice.float() - 20.0 })
    }
  }

  planted
}

pub view Meadow() {
  <g class="meadow">
    for i, planting in plantings key i {
      <g transform="translate({planting.at.x.round()} {planting.at.y.round()}) rotate({planting.angle.round()}) scale({planting.size.round_to(2)})">
        <Plant sight={planting.sight}/>
      </g>
    }
  </g>
}

view Plant(sight: Sight) {
  match sight {
    :tuft => <path class="tuft" d="M-1.5 2q0-3-2.5-5M0 2v-7M1.5 2q0-3 2.5-5"/>
    :daisy => {
      <path class="petals" d="M0-3.4V3.4M-2.9-1.7 2.9 1.7M-2.9 1.7 2.9-1.7"/>
      <circle class="pollen" r="1.5"/>
    }
    :clover => <path class="clover" d="M0-2.2h0M-2 1.2h0M2 1.2h0"/>
    :pebble => <ellipse class="pebble" rx="3.6" ry="2.5"/>
    :bush => {
      <path class="bush" d="M-6 2h0M0-3h0M6 2h0M0 4h0"/>
      <path class="berries" d="M-5 1h0M1-4h0M5 4h0"/>
    }
  }
}

// Each square is ten steps wide.
pub view Paper() {
  live across = List.filled_by(23, i => "M{10 * i + 10} 0V{paper_height}").join("")
  live down = List.filled_by(17, i => "M0 {10 * i + 10}H{paper_width}").join("")

  <rect class="paper-shadow" x="1" y="2" width={paper_width} height={paper_height} rx="3"/>
  <rect class="paper" width={paper_width} height={paper_height} rx="3"/>
  <path class="squares" d={@across + @down}/>
  <path class="tape" d="M-5 8 9-6M{paper_width - 9.0} {paper_height + 6.0}l14-14"/>
}
