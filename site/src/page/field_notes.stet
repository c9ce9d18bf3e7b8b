// What each colony's choices have won and cost it.
import fields
import extra/data_table
import widgets/dialog { Dialog }
import ../report { ColonyReport }

pub data Entry {
  colony: Text,
  trail: Int,
  recruits_arrived: Int,
  recruits_lost: Int,
  routes_stolen: Int,
  driven_off: Int,
  gathered: Int,
  plundered: Int,
  lost: Int,
  eaten: Int,
}

pub Entry is fields.Fields

const bee_columns = [
  data_table.column("colony", "Colony"),
  data_table.column("trail", "Trail", width: 80, numeric: true),
  data_table.column("recruits_arrived", "Recruits arrived", width: 150, numeric: true),
  data_table.column("recruits_lost", "Recruits lost", numeric: true),
  data_table.column("routes_stolen", "Routes it stole", width: 150, numeric: true),
  data_table.column("driven_off", "Driven off", numeric: true),
]

const nectar_columns = [
  data_table.column("colony", "Colony"),
  data_table.column("gathered", "Gathered", numeric: true),
  data_table.column("plundered", "Plundered", numeric: true),
  data_table.column("lost", "Lost to robbers", width: 150, numeric: true),
  data_table.column("eaten", "Eaten", numeric: true),
]

fn entry_of(row: ColonyReport) -> Entry {
  Entry {
    colony: row.colony.title,
    trail: row.daring,
    recruits_arrived: row.tally.recruits_arrived,
    recruits_lost: row.tally.recruits_lost,
    routes_stolen: row.tally.routes_stolen,
    driven_off: row.tally.driven_off,
    gathered: row.account.gathered,
    plundered: row.account.plundered,
    lost: row.account.lost,
    eaten: row.account.eaten,
  }
}

pub view FieldNotes(colonies: List<ColonyReport>, on.close) {
  live entries = colonies.map(entry_of)
  live bees = data_table.table(@entries, entry => entry.colony, bee_columns, is_paged: false)
  live nectar = data_table.table(@entries, entry => entry.colony, nectar_columns, is_paged: false)

  <Dialog class="dark field-notes" aria-label="Field notes" on.close={on.close()}>
    <h2 tabindex="-1" autofocus>"Field notes"</h2>
    <p>
      "The trail is how many leaves a colony dares mark now, whatever its order. "
      "The rest are counts of bees, since the world began."
    </p>
    <data_table.Table table={@bees} label="Each colony's fortunes"/>
    <p class="muted">
      "These are drops of nectar, since the world began. A colony's store is what it has gathered "
      "from flowers and plundered from rivals, less what robbers took and its brood ate."
    </p>
    <data_table.Table table={@nectar} label="Each colony's accounts" class="accounts"/>
    <footer>
      <button class="primary" on.click={on.close()}>"Back to the bees"</button>
    </footer>
  </Dialog>
}
