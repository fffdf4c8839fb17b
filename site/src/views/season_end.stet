// The end of a season: each week's earnings and stars, their totals, and the best total so far.
import fields
import extra/data_table
import ../best_scores
import ../game
import ../rules/season { Score }
import ../words

pub data Line { week: Text, earnings: Int, stars: Int }
pub Line is fields.Fields

fn lines(first_week: Int, scores: [Score]) -> List<Line> {
  weeks = List.filled_by(
    scores.size,
    index => line("Week {first_week + index}", scores[index..index + 1]),
  )
  weeks + [line("Total", scores)]
}

fn line(week: Str, scores: [Score]) -> Line {
  Line {
    week,
    earnings: scores.sum(score => score.earnings),
    stars: scores.sum(score => score.stars),
  }
}

pub view SeasonEnd() {
  live columns = [
    data_table.column("week", "Week", sortable: false),
    data_table.column("earnings", "Earned", sortable: false),
    data_table.column("stars", "Stars", sortable: false),
  ]
  live table =
    data_table.table(lines(game.season.first_week, game.season_scores), row => row.week, @columns)

  <section id="season">
    <h2>"The season is over"</h2>
    <data_table.Table table={@table} label="The season's weeks" cards={false} class="weeks">
      view cell(row, field) {
        match field {
          "week" => "{row.week}"
          "earnings" => "{words.francs(row.earnings)}"
          else => "{row.stars}"
        }
      }
    </data_table.Table>
    <p id="best-season">"Your best season earned {words.francs(best_scores.for_a_season)}."</p>
  </section>
}
