// A finished sitting's result, in words and as a chart.
import ../rules/history { Summary }
import ../rules/report { Change }
import ./sitting_charts { ResultChart }
import ./words { diamonds_text, finding_text }

table comparison(change: Change) -> Str {
  :better         => "better than"
  :about_the_same => "about the same as"
  :worse          => "worse than"
}

pub view SittingResult(summary: Summary) {
  report = summary.report

  <div class="result">
    <p class="overall">
      "Overall: " <b>"{report.overall} cm/s"</b> ", with {drops_text(report.drops)}."
    </p>
    if summary.change() is some(change) and summary.previous is some(previous) {
      <p class={change.name}>
        "That's {comparison(change)} the previous sitting's {previous.overall} cm/s."
      </p>
    }
    <ul>
      for finding in report.findings {
        <li><span>"{diamonds_text(finding.diamonds)}: "</span> {finding_text(finding)}</li>
      }
    </ul>
    <ResultChart summary={summary}/>
  </div>
}

fn drops_text(count: Int) -> Text {
  if count == 0 { "no drops" } else { count.with_noun("drop", "drops") }
}
