// Helpers that compare the tables in the plan's folder with those of a plan.
import server/scenarios { HostProcess, read_file }
import ../exports { Table }
import ../plan { Plan }
import ../survey { Survey }
import ./scenes { press, screen_of }

// The tables that w writes. This list and `tables_of` are kept apart from the code that they check.
pub const plan_tables: List<Table> = [:waypoints, :crossings, :recovery]

pub fn file_name(table: Table) -> Text { "{table.name}.csv" }

pub fn read_table(table: Table) -> Text? { read_file("site/{file_name(table)}") }

// Leaves out those that are missing.
pub fn read_tables(tables: [Table] = Table.all) -> Map<Table, Text> {
  Map.of_pairs(tables.filter_map(table => (table, try read_table(table))))
}

// A plan with nothing planned has no ship's table.
pub fn tables_of(plan: Plan, tables: [Table] = Table.all) -> Map<Table, Text> {
  survey = Survey.of(plan)
  var found = Map<Table, Text>()
  for table in tables {
    found[table] = match table {
      :waypoints => exports.waypoints(survey)
      :crossings => exports.crossings(survey)
      :recovery => exports.recovery(survey)
      :voyage => exports.voyage(survey) catch _ { continue }
    }
  }

  found
}

// Whether each table that's in the folder is that of this plan.
pub fn has_only_tables_of(plan: Plan) -> Bool {
  wanted = tables_of(plan)
  read_tables().all((table, rows) => wanted.get(table) == rows)
}

// Returns whether the top line calls the tables out of date, after these keys.
pub fn warns_after(program: HostProcess, keys: Str) -> Bool {
  press(program, keys)
  screen_of(program).lines()[0].contains("exports out of date")
}
