// Every appeal as a table, and a shorter list for other screens.
import locale
import extra/data_table { DataTable }
import ../../share/measures { figure, signed }
import ../../src/appeals { Status, Summary }
import ./layout { Shell }
import ./stage_banner { stage_text }

view AppealsScreen() at "/appeals" in Shell {
  live all_appeals = await Server.appeals.list()
  live statuses =
    Status.all.map(it => data_table.FilterOption { value: it.name, label: status_label(it) })
  live columns = [
    data_table.column("boat", "Boat"),
    data_table.column("division", "Division", filter: true),
    data_table.column("appellant", "Lodged by"),
    data_table.column("lodged_at", "Lodged"),
    data_table.column("season", "Season", filter: true),
    data_table.column("status", "Status", options: @statuses, cell_class: "card-top"),
  ]
  live table =
    data_table.table(@all_appeals, appeal => appeal.id, @columns, default_sort: "-lodged_at")

  <title>"Appeals"</title>
  <header>
    <hgroup>
      <h1>"Appeals"</h1>
      <p>"Any owner can appeal any boat's handicap, from that boat's page."</p>
    </hgroup>
  </header>
  <DataTable table={@table} label="Appeals" empty="Nobody has appealed yet.">
    view cell(appeal, field) {
      match field {
        "boat" => <a class="row-link" href="/appeals/{appeal.id}">{appeal.boat}</a>
        "lodged_at" => "{locale.moment_date(appeal.lodged_at)}"
        "status" => <StatusBadge appeal={appeal}/>
        else => "{@table.cell_text(appeal, field)}"
      }
    }
  </DataTable>
}

// What an appeal is waiting for from the reader.
pub table Ask | button: Str        | verb: Str {
  answer      | "Review and reply" | "Reply about"
  vote        | "Review and vote"  | "Vote on"
}

pub view AppealList(shown: List<Summary>, empty: Str = "", asks_for: Ask? = none) {
  if shown.is_empty() { <p class="empty">{empty}</p> }
  <ul class="list appeals">
    for appeal in shown {
      <li>
        <div>
          <a href="/appeals/{appeal.id}">{appeal.boat}</a>
          <small>{byline(appeal)}</small>
          if appeal.stage is some(stage) { <small class="deadline">{stage_text(stage)}</small> }
        </div>
        if asks_for is some(ask) {
          <a class="button" href="/appeals/{appeal.id}" aria-label="{ask.verb} {appeal.boat}">
            {ask.button}
          </a>
        } else {
          <StatusBadge appeal={appeal}/>
        }
      </li>
    }
  </ul>
}

fn byline(appeal: Summary) -> Text {
  ruling = appeal.ruling
    else return "Lodged by {appeal.appellant} on {locale.moment_date(appeal.lodged_at)}"
  decided = "Set at {figure(ruling.from + ruling.change)} on {locale.moment_date(ruling.at)}"
  if ruling.applies_after == ruling.at { return decided }
  "{decided}, to apply from {locale.moment_date(ruling.applies_after)}"
}

pub view StatusBadge(appeal: Summary) {
  <span
    class="badge"
    class.primary={appeal.status is :open}
    class.success={appeal.status is :adjusted}
  >
    {status_label(appeal.status)}
    if appeal.ruling is some(ruling) and ruling.change != 0 { " {signed(ruling.change)}" }
  </span>
}

table status_label(status: Status) -> Str {
  :open      => "Open"
  :adjusted  => "Adjusted"
  :unchanged => "No change"
  :withdrawn => "Withdrawn"
  :lapsed    => "Lapsed"
  :expired   => "Expired"
}
