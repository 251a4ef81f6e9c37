// Every finished sitting, and the result of the one that's chosen.
import fields
import locale
import extra/data_table
import widgets/dialog
import ../measuring
import ../rules/history { Summary }
import ./controls { StepButton }
import ./result { SittingResult }
import ./sitting_charts { TrendChart }
import ./words { brief_text }

pub view History() {
  var is_open = false

  <StepButton on.press={@is_open = true}>"History"</StepButton>
  if @is_open {
    <dialog.Dialog class="history" aria-label="Your sittings" on.close={@is_open = false}>
      <header>
        <h2 class="heading">"Your sittings"</h2>
        <button on.click={@is_open = false}>"Close"</button>
      </header>
      if measuring.summaries.is_empty() {
        <p>"You haven't finished a sitting yet."</p>
      } else {
        <Sittings summaries={measuring.summaries}/>
      }
    </dialog.Dialog>
  }
}

data Row { number: Int, ended: Moment, two: Text, four: Text, six: Text, overall: Int, drops: Int }
Row is fields.Fields

fn row_of(summary: Summary) -> Row {
  report = summary.report
  Row {
    number: summary.number,
    ended: summary.ended,
    two: brief_text(report.findings[0]),
    four: brief_text(report.findings[1]),
    six: brief_text(report.findings[2]),
    overall: report.overall,
    drops: report.drops,
  }
}

fn columns() -> List<data_table.Column> {
  [
    data_table.column("ended", "Sitting", sortable: false),
    figures("two", "2 diamonds", 104),
    figures("four", "4 diamonds", 104),
    figures("six", "6 diamonds", 104),
    figures("overall", "Overall", 76),
    figures("drops", "Drops", 66),
  ]
}

fn figures(field: Str, label: Str, width: data_table.Width) -> data_table.Column {
  data_table.column(field, label, sortable: false, width: width, numeric: true)
}

view Sittings(summaries: List<Summary>) {
  var wanted: Int? = none
  live chosen = summaries.first_where(it => @wanted is none or @wanted == it.number)
  live table =
    data_table.table(summaries.map(row_of), row => "{row.number}", columns(), is_paged: false)

  fn choose(number: Int) {
    @wanted = number
    Window.scroll_into_view("chosen-sitting")
  }

  <p>"Choose one to see its result. Speeds are in cm/s."</p>
  <data_table.Table table={@table} label="Finished sittings" class="sittings">
    view cell(row, field) {
      if field == "ended" {
        <button
          class="link row-link"
          aria-current={@chosen?.number == row.number}
          on.click={choose(row.number)}
        >
          "{row.number}. {locale.moment_date(row.ended)}"
        </button>
      } else {
        "{@table.cell_text(row, field)}"
      }
    }
  </data_table.Table>
  <div class="charts">
    <div id="chosen-sitting" aria-live="polite">
      if @chosen is some(summary) {
        <h3 class="subheading">"Sitting {summary.number}, {locale.date_time(summary.ended)}"</h3>
        <SittingResult summary={summary}/>
      }
    </div>
    if summaries.size >= 2 {
      <div id="trend">
        <h3 class="subheading">"Overall, from sitting to sitting"</h3>
        <TrendChart summaries={summaries} chosen={@chosen?.number}/>
      </div>
    }
  </div>
}
