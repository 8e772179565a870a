// The report's table of predictors.
import fields
import extra/data_table
import ../rules/predictor { Predictor }
import ../rules/report
import ../rules/transcript { Transcript }
import ./wording

data Standing { title: Text, method: Text, came_in: Text?, right: Int, followed: Int, hits: Int }
Standing is fields.Fields

table method(predictor: Predictor) -> Str {
  :favorite   => "Which wait you pick most"
  :one_back   => "What follows your last wait"
  :two_back   => "What follows your last two"
  :three_back => "What follows your last three"
  :four_back  => "What follows your last four"
  :nerves     => "How you take winning and losing"
}

fn standing(predictor: Predictor, transcript: Transcript) -> Standing {
  tally = report.tally_of(predictor, transcript.rounds)
  record = transcript.record(predictor)
  Standing {
    title: predictor.title,
    method: method(predictor),
    came_in: wording.came_in(record.came_in, transcript.earlier_games),
    right: record.right,
    followed: tally.bets,
    hits: tally.hits,
  }
}

pub view Standings(transcript: Transcript) {
  live rows = Predictor.all.map(one => standing(one, transcript))
  live columns = [
    data_table.column("title", "Predictor", sortable: false, cell_class: "wrap"),
    data_table.column("right", "Right"),
    data_table.column("followed", "Followed"),
    data_table.column("hits", "Hits"),
  ]
  live table = data_table.table(@rows, row => row.title, @columns, default_sort: "-right")

  <data_table.Table table={@table} label="Predictors" cards={false}>
    view cell(row, field) {
      if field == "title" {
        <div>
          <b>{row.title}</b>
          <div class="muted"><small>{row.method}</small></div>
          if row.came_in is some(words) { <div class="muted"><small><i>{words}</i></small></div> }
        </div>
      } else {
        "{@table.cell_text(row, field)}"
      }
    }
  </data_table.Table>
}
