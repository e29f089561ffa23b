// The chart of the handicap that each race implies. Positions are percentages, so that it fills any
// width while its text stays the same size.
import locale
import ../../share/measures { figure }
import ../../share/scoring { Median }
import ../../src/evidence { Evidence, Finding }
import ./chart_scale { Scale }

// A race that's further than this from the median, as after a grounding, would flatten the rest. So
// it's drawn at the edge.
const outlier_distance = 60

// The axis makes room for this much of the cap on each side of the handicap.
const cap_in_view = 15

const most_dates = 6

pub view Chart(evidence: Evidence, median: Median, is_coming: Bool) {
  live scale = scale_for(evidence, median)
  live lowest = evidence.handicap + evidence.room.least
  live highest = evidence.handicap + evidence.room.most
  live count = evidence.findings.size

  <figure class="chart" class.crowded={@count > 12}>
    <svg role="group" aria-label="The handicap that each race implies, in seconds per mile">
      (top, bottom) = (@scale.percent_down(F64(@highest)), @scale.percent_down(F64(@lowest)))
      <rect class="room" width="100%" y="{top}%" height="{bottom - top}%"/>
      for value in @scale.gridlines() {
        y = @scale.percent_down(F64(value))
        <line class="gridline" x2="100%" y1="{y}%" y2="{y}%"/>
        <text class="axis" x="-8" y="{y}%">{figure(value)}</text>
      }
      middle = @scale.percent_down(F64(median.doubled) / 2.0)
      <line class="median" x2="100%" y1="{middle}%" y2="{middle}%"/>
      level = @scale.percent_down(F64(evidence.handicap))
      <line class="handicap" x2="100%" y1="{level}%" y2="{level}%"/>
      for i, finding in evidence.findings {
        x = 100.0 * (F64(i) + 0.5) / F64(@count)
        <RaceMark finding={finding} x={x} scale={@scale} handicap={evidence.handicap}/>
        if i % @count.ceil_div(most_dates) == 0 {
          <text class="date" x="{x}%" y="100%" dy="34">
            {locale.moment_date(finding.start, :month_and_day)}
          </text>
        }
      }
    </svg>
    <figcaption>
      <span class="key-race">"Implied by a race"</span>
      <span class="key-median">"Median {median_text(median)}"</span>
      <span class="key-handicap">
        "{if is_coming { "Coming handicap" } else { "Handicap" }} {figure(evidence.handicap)}"
      </span>
      <span class="key-room">"Within the cap, {figure(@lowest)} to {figure(@highest)}"</span>
    </figcaption>
  </figure>
}

// A dot, on a stem from the boat's handicap.
view RaceMark(finding: Finding, x: F64, scale: Scale, handicap: Int) {
  live y = scale.percent_down(F64(finding.implied))
  live is_above = finding.implied >= handicap
  live is_on_scale = scale.has(finding.implied)
  live description = "{finding.race} implies {figure(finding.implied)}"

  <g
    class="race"
    class.off-scale={not @is_on_scale}
    role="img"
    aria-label={@description}
    data-tip={@description}
  >
    <line x1="{x}%" x2="{x}%" y1="{scale.percent_down(F64(handicap))}%" y2="{@y}%"/>
    <circle cx="{x}%" cy="{@y}%" r="6"/>
    <text x="{x}%" y="{@y}%" dy={if @is_above { -12 } else { 21 }}>
      {figure(finding.implied)}
      if not @is_on_scale {
        if @is_above { " ↑" } else { " ↓" }
      }
    </text>
  </g>
}

fn scale_for(evidence: Evidence, median: Median) -> Scale {
  middle = median.rounded_toward(evidence.handicap)
  implied = evidence.findings.map(finding => finding.implied)
  cap_ends = [evidence.room.least, evidence.room.most].map(
    change => evidence.handicap + change.clamp(-cap_in_view, cap_in_view)
  )
  chart_scale.fitting(
    implied.filter(it => (it - middle).abs() <= outlier_distance) + cap_ends + [middle]
  )
}

pub fn median_text(median: Median) -> Text {
  size = median.doubled.abs()
  "{if median.doubled < 0 { "−" } else { "" }}{size / 2}{if size % 2 == 1 { ".5" } else { "" }}"
}

expect [252, 253, -1, -24].map(doubled => median_text(Median { doubled }))
  == ["126", "126.5", "−0.5", "−12"]
