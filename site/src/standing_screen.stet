// The standing promises, and when each one's next box is expected.
import extra/data_table
import ../../src/regulars
import ./dates
import ./layout { Shell }

live columns = [
  data_table.column("title", "Promise", sortable: false, cell_class: "wrap"),
  data_table.column("stop", "Stop", sortable: false),
  data_table.column("frequency", "How often", sortable: false),
  data_table.column("next_box", "Next box", has_data: false),
]

view StandingScreen() at "/standing" in Shell {
  live promises = await Server.regulars.list()
  live table = data_table.table(@promises, promise => promise.first_id, @columns)

  <title>"Standing promises"</title>
  <header>
    <hgroup><h1>"Standing promises"</h1><p>"The boxes that go out again and again."</p></hgroup>
  </header>

  // There's no search box, in which a reader's name could be left.
  <data_table.Table
    table={@table}
    label="Standing promises"
    empty="There are none yet. A driver chooses how often when recording or editing a promise."
  >
    view cell(promise, field) {
      match field {
        "title" => {
          <a class="row-link" href="/promises/{promise.latest_id}">{promise.title}</a>
          if not promise.reader.is_empty() { <small>" for {promise.reader}"</small> }
        }
        "stop" => "{promise.stop}"
        "frequency" => "{promise.frequency.label}"
        else => match promise.outlook {
          :expected(date) => "{dates.day(date)}"
          :no_trip => <span class="badge danger">"No trip is planned for it"</span>
          :paused => <span class="badge">"Paused"</span>
        }
      }
    }
  </data_table.Table>
  <data_table.Footer table={@table}/>
}
