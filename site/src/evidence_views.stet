// A boat's evidence, as both its own screen and an appeal's show it.
import locale
import extra/data_table
import ../../share/measures { clock_text, figure, signed }
import ../../share/scoring { Median }
import ../../src/boats { Coming }
import ../../src/evidence { Evidence, Finding }
import ./boats_screen { coming_text }
import ./chart { Chart, median_text }

// While an adjustment waits, the evidence has the coming handicap, and not the one to show first.
pub view KeyFigures(evidence: Evidence, handicap: Int, coming: Coming? = none) {
  live races = evidence.findings.size

  <dl class="stats">
    <div>
      <dt>"Handicap"</dt>
      <dd>{figure(handicap)}</dd>
      <dd>"seconds per mile"</dd>
      if coming is some(next) { <dd class="coming">{coming_text(next)}</dd> }
    </div>
    <div>
      <dt>"Median implied"</dt>
      <dd>{evidence.median.map(median_text) else "–"}</dd>
      <dd>"from {@races.with_noun("race", "races")}"</dd>
    </div>
    <div class="suggestion">
      <dt>"Suggested adjustment"</dt>
      <dd>{evidence.suggestion.map(signed) else "–"}</dd>
      <dd>{suggestion_note(evidence, is_coming: coming is not none)}</dd>
    </div>
    <div>
      <dt>"Moved this season"</dt>
      <dd>{signed(evidence.moved)}</dd>
      <dd>"of a cap of ±{evidence.cap}"</dd>
    </div>
  </dl>
}

fn suggestion_note(evidence: Evidence, is_coming: Bool) -> Text {
  change = evidence.suggestion
    else return "needs {(evidence.min_races - evidence.findings.size).with_noun("more race", "more races")}"
  target = evidence.handicap + change
  if evidence.median?.rounded_toward(evidence.handicap) != target {
    "to {figure(target)}, as far as the cap allows"
  } else if change == 0 {
    "the {if is_coming { "coming handicap" } else { "handicap" }} fits the races"
  } else {
    "to {figure(target)}"
  }
}

pub view ImpliedHandicaps(evidence: Evidence, is_coming: Bool = false) {
  <section aria-label="What the races imply">
    <hgroup>
      <h2>"What the races imply"</h2>
      <p>
        "Each dot is the handicap that would have put the boat level with the middle of the fleet."
      </p>
    </hgroup>
    if evidence.median is some(median) {
      <Chart evidence={evidence} median={median} is_coming={is_coming}/>
      <FindingsTable findings={evidence.findings}/>
      <p class="footnote">
        "The fleet's middle is the median corrected time of the other finishers. The gap to it, divided by the miles, is how far that race would move the handicap."
      </p>
    } else {
      <p class="empty">"The boat hasn't finished a race against another this season."</p>
    }
  </section>
}

view FindingsTable(findings: List<Finding>) {
  live columns = [
    data_table.column("start", "Race"),
    data_table.column("place", "Place"),
    data_table.column("distance", "Miles"),
    data_table.column("sailed_under", "Sailed under"),
    data_table.column("corrected", "Corrected"),
    data_table.column("middle.doubled", "Fleet's middle"),
    data_table.column("implied", "Implies"),
  ]
  live table = data_table.table(findings, finding => finding.race_id, @columns)

  <data_table.Table table={@table} label="Race by race">
    view cell(finding, field) {
      match field {
        "start" => <RaceName finding={finding}/>
        "place" => "{finding.place} of {finding.finishers}"
        "sailed_under" => "{figure(finding.sailed_under)}"
        "corrected" => "{clock_text(finding.corrected)}"
        "middle.doubled" => "{middle_text(finding.middle)}"
        "implied" => <strong>{figure(finding.implied)}</strong>
        else => "{@table.cell_text(finding, field)}"
      }
    }
  </data_table.Table>
  if @table.page_count > 1 { <data_table.Footer table={@table}/> }
}

view RaceName(finding: Finding) {
  <div class="titled">
    <a class="row-link" href="/races/{finding.race_id}">{finding.race}</a>
    " "
    <small>{locale.moment_date(finding.start)}</small>
  </div>
}

fn middle_text(middle: Median) -> Text {
  clock_text(middle.doubled / 2) + if middle.doubled % 2 == 1 { ".5" } else { "" }
}
