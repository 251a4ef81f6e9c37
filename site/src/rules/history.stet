// The finished sittings, as the player sees them.
import ./diary { Finished }
import ./report { Change, Report }

// The first sitting is number 1.
pub data Summary { key number: Int, ended: Moment, report: Report, previous: Report? }

pub fn Summary.change(self) -> Change? { @report.change_from(try @previous) }

// The newest comes first. That goes by the order in which they finished, whatever the clock said.
pub fn summaries_of(finished: [Finished]) -> List<Summary> {
  claim result.size == finished.size
  claim every at, summary in result { summary.number == finished.size - at }

  // Each has the results of its own sitting alone, and is compared with the one just before it.
  claim every summary in result {
    finished.get(summary.number - 1) is some(own)
      and summary.ended == own.ended
      and summary.report == Report.of(own.sitting)
      and match finished.get(summary.number - 2) {
        some(before) => summary.previous == Report.of(before.sitting)
        none => summary.previous is none
      }
  }

  List.filled_by(finished.size, back => {
    at = finished.size - 1 - back
    Summary {
      number: at + 1,
      ended: finished[at].ended,
      report: Report.of(finished[at].sitting),
      previous: if at > 0 { Report.of(finished[at - 1].sitting) } else { none },
    }
  })
}
