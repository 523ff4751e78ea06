// The table of a pipe's bends.
import fields
import extra/data_table
import ../rules/bender { Bend }
import ../rules/inches
import ../rules/pipe { Pipe }

data Entry { mark: Text, lineup: Text, roll: Text, pulled: Text, kept: Text }
Entry is fields.Fields

fn entry_for(pipe: Pipe, bend: Bend) -> Entry {
  Entry {
    mark: "{pipe.number_of(bend.mark)} at {inches.show(bend.mark)}",
    lineup: "{bend.lineup.symbol.label}, hook to {bend.lineup.hook.name} end",
    roll: "{bend.roll}°",
    pulled: "{bend.pull}°",
    kept: "{bend.degrees()}°",
  }
}

pub view BendLog(pipe: Pipe) {
  live columns = [
    data_table.column("mark", "Mark", sortable: false),
    data_table.column("lineup", "Lined up", sortable: false),
    data_table.column("roll", "Roll", sortable: false, numeric: true),
    data_table.column("pulled", "Pulled", sortable: false, numeric: true),
    data_table.column("kept", "Kept", sortable: false, numeric: true),
  ]
  live table = data_table.table(
    pipe.bends.map(bend => entry_for(pipe, bend)),
    entry => entry.mark,
    @columns,
    is_paged: false,
  )

  <data_table.Table table={@table} label="Bends"/>
}
