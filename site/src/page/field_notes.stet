// What each colony's choices have won and cost it.
import fields
import extra/data_table
import widgets/dialog { Dialog }
import ../report { ColonyReport }

pub data Entry {
  colony: Text,
  trail: Int,
  recruits_arrived: Int,
  recruits_lost: Int,
  spies_arrived: Int,
  defeats: Int,
}

pub Entry is fields.Fields

const columns = [
  data_table.column("colony", "Colony"),
  data_table.column("trail", "Trail", width: 80, numeric: true),
  data_table.column("recruits_arrived", "Recruits arrived", width: 150, numeric: true),
  data_table.column("recruits_lost", "Recruits lost", numeric: true),
  data_table.column("spies_arrived", "Routes stolen", width: 140, numeric: true),
  data_table.column("defeats", "Driven off", numeric: true),
]

fn entry_of(row: ColonyReport) -> Entry {
  Entry {
    colony: row.colony.title,
    trail: row.daring,
    recruits_arrived: row.tally.recruits_arrived,
    recruits_lost: row.tally.recruits_lost,
    spies_arrived: row.tally.spies_arrived,
    defeats: row.tally.defeats,
  }
}

pub view FieldNotes(colonies: List<ColonyReport>, on.close) {
  live table =
    data_table.table(colonies.map(entry_of), entry => entry.colony, columns, is_paged: false)

  <Dialog class="dark field-notes" aria-label="Field notes" on.close={on.close()}>
    <h2 tabindex="-1" autofocus>"Field notes"</h2>
    <p>
      "The trail is how many leaves a colony dares mark now. "
      "The rest are counts of bees, since the world began."
    </p>
    <data_table.Table table={@table} label="Each colony's fortunes"/>
    <footer>
      <button class="primary" on.click={on.close()}>"Back to the bees"</button>
    </footer>
  </Dialog>
}
