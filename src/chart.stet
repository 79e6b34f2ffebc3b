// Draws a queue's depth over time, with its watermarks.
import markup
import ./report { DepthRange }
import ./scenario { Stage }

const width = 400
const height = 120

// `top` is the depth at the chart's top edge, so that several charts can share a scale.
pub fn draw(ranges: [DepthRange], stage: Stage, top: Int) -> Html {
  require not ranges.is_empty() and top >= 1

  (high, low) = (y_of(stage.high_watermark, top), y_of(stage.low_watermark, top))
  """
    <svg viewBox="0 0 {width} {height}" role="img" aria-label="Queue depth over time">
    <polygon class="depth" points="{outline(ranges, top)}"></polygon>
    <line class="high" x1="0" x2="{width}" y1="{high}" y2="{high}"></line>
    <line class="low" x1="0" x2="{width}" y1="{low}" y2="{low}"></line>
    </svg>
    """
}

fn y_of(depth: Int, top: Int) -> Int { height - depth * height / top }

// A band that goes right along each span's greatest depth, and back along its least. Where a span
// is a single step, that's just a line.
fn outline(ranges: [DepthRange], top: Int) -> Text {
  var points = List<Text>()
  for at, range in ranges {
    points.push("{x_of(at, ranges.size)},{y_of(range.most, top)}")
  }

  for at, range in reverse ranges {
    points.push("{x_of(at, ranges.size)},{y_of(range.least, top)}")
  }

  points.join(" ")
}

fn x_of(at: Int, count: Int) -> Int { (at + 1) * width / count }

test "the band goes out along the peaks and back along the troughs" {
  ranges = [DepthRange { least: 0, most: 10 }, DepthRange { least: 5, most: 5 }]
  expect outline(ranges, top: 10) == "200,0 400,60 400,60 200,120"
}
