// The oldest cask's score over the years, against the bands of the seals.
import ../rules/calendar { Year }
import ../rules/grading { Seal, Tenths }

pub type Stroke = past | planned | once | usual

pub data Line { key stroke: Stroke, label: Text, from: Year, scores: List<Tenths> }

// A score to reach by a year.
pub data Aim { key year: Year, score: Tenths, label: Text }

const height = 170.0
const plot_height = 150.0
const left = 26.0

data Scale { first: Year, last: Year, low: Tenths, high: Tenths, width: F64 }

fn Scale.x(self, year: Year) -> F64 {
  left + (@width - left) * F64(year - @first) / F64(max(@last - @first, 1))
}

fn Scale.y(self, score: Tenths) -> F64 {
  plot_height * F64(@high - score.clamp(@low, @high)) / F64(@high - @low)
}

// The range moves in whole tens of points, so that it mostly holds still under a slider.
fn scale_for(lines: [Line], aims: [Aim], width: F64) -> Scale {
  scores = lines.flat_map(line => line.scores) + aims.map(aim => aim.score)
  Scale {
    first: lines.map(line => line.from).min() else 0,
    last: lines.map(line => line.from + line.scores.size - 1).max() else 0,
    low: max(((scores.min() else 0) - 30) / 100 * 100, 0),
    high: min(((scores.max() else 0) + 30).ceil_div(100) * 100, 1000),
    width,
  }
}

fn Scale.points(self, line: Line) -> Text {
  List
    .filled_by(
      line.scores.size,
      i => "{@x(line.from + i).to_fixed(1)},{@y(line.scores[i]).to_fixed(1)}",
    )
    .join(" ")
}

// `width` is the most pixels that it expects to be given, which keeps its lettering a legible size.
pub view Chart(lines: List<Line>, aims: List<Aim>, width: Int) {
  var window_width = Window.size().0
  live scale = scale_for(lines, aims, F64(min(width, max(@window_width - 50, 280))))

  task follow_window {
    loop {
      await Window.wait_for(["resize"])
      @window_width = Window.size().0
    }
  }

  <ul class="legend">
    for line in lines { <li class="{line.stroke.name}">{line.label}</li> }
    for aim in aims { <li class="goal">{aim.label}</li> }
  </ul>
  <svg
    viewBox="0 0 {@scale.width} {height}"
    role="img"
    aria-label="The oldest cask's score by year"
  >
    <Bands scale={@scale}/>
    <Axes scale={@scale}/>
    for line in lines {
      <polyline class="line {line.stroke.name}" points={@scale.points(line)}/>
    }
    for aim in aims {
      <g
        class="aim"
        transform="translate({@scale.x(aim.year).round()} {@scale.y(aim.score).round()})"
      >
        <path d="M0-6L6 0L0 6L-6 0Z"/>
      </g>
    }
  </svg>
}

view Bands(scale: Scale) {
  for seal in Seal.all {
    top = scale.y(Seal.all.get(Int(seal) + 1)?.from else 1000)
    depth = scale.y(seal.from) - top
    <g class="band seal-{seal.name}">
      <rect x={left} y={top} width={scale.width - left} height={depth}/>
      if depth >= 17.0 {
        <text x={left + 7.0} y={top + 13.0}>{seal.title}</text>
      }
    </g>
  }
}

view Axes(scale: Scale) {
  for tens in scale.low / 100..=scale.high / 100 {
    <text class="score-tick" x={left - 5.0} y={scale.y(tens * 100) + 4.0}>"{tens * 10}"</text>
  }

  step = if scale.x(scale.first + 10) - left < 45.0 { 20 } else { 10 }

  for tick in scale.first.ceil_div(step)..=(scale.last - 2) / step {
    <text class="year-tick" x={scale.x(tick * step)} y={height - 3.0}>"{tick * step}"</text>
  }
}

test "a line runs from edge to edge, on a scale of whole tens" {
  line = Line { stroke: :past, label: "", from: 1901, scores: [550, 500, 450] }
  expect scale_for([line], [], 226.0).points(line) == "26.0,37.5 126.0,75.0 226.0,112.5"
}
