// The villages that the van visits.
import icons { Icon }
import ../../src/account
import ../../src/stops
import ./layout { Shell }
import ./stop_form { NewStopDialog }

view StopsScreen() at "/stops" in Shell {
  live me = await Server.account.me()
  live all_stops = await Server.stops.list()
  var is_adding = false

  <title>"Stops"</title>
  <header>
    <h1>"Stops"</h1>
    if @me.duties.has(:planning) {
      <button class="primary" on.click={@is_adding = true}>
        <Icon name={icons.plus}/>"Add a stop"
      </button>
    }
  </header>
  <ul class="list">
    for stop in @all_stops {
      <li><div><span class="stop-name">{stop.name}</span><small>{stop.place}</small></div></li>
    }
  </ul>
  if @is_adding { <NewStopDialog on.close={@is_adding = false}/> }
}
