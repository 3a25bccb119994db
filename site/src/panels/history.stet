import fields
import extra/data_table
import widgets/dialog
import ../rules/journal { Entry, Journal, fewest_for_habits }

data Line { position: Int, plain: Text, level: Text, marks: Int, caravan: Text }
Line is fields.Fields

fn Line.new(position: Int, entry: Entry) -> Line {
  Line {
    position,
    plain: "{entry.number}",
    level: entry.level.label,
    marks: entry.marks,
    caravan: "{entry.found} of {entry.level.landmarks}",
  }
}

pub view History(journal: Journal, on.close) {
  <dialog.Dialog class="history" aria-label="Your journal" on.close={on.close()}>
    <header>
      <h2>"Your journal"</h2>
      <button class="ghost" on.click={on.close()}>"Close"</button>
    </header>
    <h3>"Your memory's habits"</h3>
    if journal.habits() is some(habits) {
      if habits.is_empty() { <p>"Your recent maps don't lean any one way."</p> }
      for habit in habits { <p class="habit">{habit}</p> }
      if journal.stray_counts() is some(counts) { <p>{counts}</p> }
    } else {
      <p>
        "Draw {fewest_for_habits} maps that resemble their plains, and any habits will show here."
      </p>
    }
    if not journal.entries.is_empty() {
      <h3>"Your latest maps"</h3>
      <Maps entries={journal.entries}/>
    }
  </dialog.Dialog>
}

view Maps(entries: [Entry]) {
  live lines = List.filled_by(entries.size, i => Line(i, entries[i]))
  live columns = [
    data_table.column("plain", "Plain", sortable: false, width: 58),
    data_table.column("level", "Level", width: 90),
    data_table.column("marks", "Marks", width: 90, numeric: true),
    data_table.column("caravan", "Caravan", sortable: false, width: 72, numeric: true),
  ]
  live maps = data_table.table(@lines, line => "{line.position}", @columns, is_paged: false)

  <data_table.Table table={@maps} label="Your latest maps" cards={false} style.max-height="40vh"/>
}
