// The end of a season: where every dollar came from, and where it went.
import fields
import extra/data_table
import ../game
import ../rules/season as seasons { DayBook, Season, starting_purse }
import ./move_button { MoveButton }

pub data Line { day: Int, tools: Text, fee: Text, pay: Text }
pub Line is fields.Fields

fn ending_of(season: Season) -> Text {
  if season.standing() is :broke(day) { "Broke on day {day}" } else { "Season finished" }
}

fn line_of(book: DayBook) -> Line {
  bought = book.tools.map(tool => "{tool.label} ${tool.price}")
  Line {
    day: book.day,
    tools: if bought.is_empty() { "None" } else { bought.join(", ") },
    fee: "${book.fee.with_commas()}",
    pay: if book.pay == 0 { "None" } else { "${book.pay.with_commas()}" },
  }
}

pub view Account(season: Season) {
  live lines = season.day_books().map(line_of)
  live columns = [
    data_table.column("day", "Day", sortable: false),
    data_table.column("tools", "Tools", sortable: false),
    data_table.column("fee", "Fee", sortable: false, numeric: true),
    data_table.column("pay", "Pay", sortable: false, numeric: true),
  ]
  live table = data_table.table(@lines, line => "{line.day}", @columns)

  <div class="account">
    <h2>{ending_of(season)}</h2>
    <p class="sum">"Starting purse " <strong>"${starting_purse}"</strong></p>
    <div class="days">
      <data_table.Table table={@table} label="The season’s days" cards={false}/>
    </div>
    <p class="sum">"Final purse " <strong>"${season.purse.with_commas()}"</strong></p>
    <MoveButton class="primary big gold-button" on.press={game.start_season()}>
      "Start another season"
    </MoveButton>
  </div>
}
