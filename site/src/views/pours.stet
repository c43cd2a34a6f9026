// The streams between the casks: those that the plan calls for, or those of the year being shown.
import ../rules/grading
import ../rules/season { Pour, Stock, bottle_ml }
import ../rules/vinegar { Ml, Vinegar }
import ./bottle { Bottle }
import ./steps { Step }
import ./words

data Point { x: F64, y: F64 }

const kettle_lip = Point { x: 62.0, y: 30.0 }
const bottle_mouth = Point { x: 918.0, y: 240.0 }

fn bung(step: Step, side: F64) -> Point {
  Point { x: step.x + side * 5.0, y: step.bung_y() - step.radius * 0.12 }
}

// `current` is the chore that is being done, or none if they're all still to come.
pub view Pours(stock: Stock, pours: List<Pour>, current: Size?, places: List<Step>) {
  <g class="pours" class.playing={current is not none}>
    for i, pour in pours key i {
      volume = pour.moved.volume()
      <g class="pour" class.current={current == i}>
        match pour.chore {
          :bottle(at, _) => if at == places.size - 1 {
            <Stream from={bung(places[at], 1.0)} to={bottle_mouth} volume={volume}/>
            <DrawnBottle contents={pour.moved} stock={stock}/>
          } else {
            <text class="tapped" x={places[at].x} y={places[at].center_y()}>
              "−{words.liters(volume)}"
            </text>
          }
          :top_up(at) => <Stream
            from={bung(places[at - 1], 1.0)}
            to={bung(places[at], -1.0)}
            volume={volume}
          />
          :fill(_, _) => {
            <Stream from={kettle_lip} to={bung(places[0], -1.0)} volume={volume} lift={8.0}/>
            <Kettle/>
          }
          :rest => for at, step in places key at { <Vapor above={bung(step, 0.0)}/> }
        }
      </g>
    }
  </g>
}

view Stream(from: Point, to: Point, volume: Ml, lift: F64 = 44.0) {
  if volume == 0 { return }

  // The curve is pulled toward a point above its lower end, so that it clears the higher cask.
  pull = Point {
    x: if to.y > from.y { to.x - 8.0 } else { from.x + 20.0 },
    y: min(from.y, to.y) - lift,
  }

  middle = Point {
    x: (from.x + 2.0 * pull.x + to.x) / 4.0,
    y: (from.y + 2.0 * pull.y + to.y) / 4.0,
  }

  <path
    class="stream"
    d="M{from.x} {from.y} Q{pull.x} {pull.y} {to.x} {to.y}"
    stroke-width={F64(volume).sqrt() / 26.0}
  />
  <text class="flow" x={middle.x + if to.y > from.y { 12.0 } else { -16.0 }} y={middle.y - 13.0}>
    {words.liters(volume)}
  </text>
}

// One bottle stands for all that are drawn from the oldest cask.
view DrawnBottle(contents: Vinegar, stock: Stock) {
  seal = grading.taste(contents, stock.stars).seal()

  <g class="batch" transform="translate({bottle_mouth.x} 440)">
    <g transform="scale(1.38)">
      <Bottle contents={contents} now={stock.stars.size} seal={seal}/>
    </g>
    <text class="count" y="38">{(contents.volume() / bottle_ml).with_noun("bottle")}</text>
  </g>
}

view Kettle() {
  <g transform="translate(38 22) rotate(24)">
    <path class="kettle" d="M-23 0H23Q27 30 0 30Q-27 30-23 0Z"/>
    <ellipse class="must" rx="24" ry="4.5"/>
  </g>
}

view Vapor(above: Point) {
  <g transform="translate({above.x} {above.y})">
    <path class="vapor" d="M-16 0q-7-9 0-17t0-17M0-4q-7-9 0-17t0-17M16 0q-7-9 0-17t0-17"/>
  </g>
}
