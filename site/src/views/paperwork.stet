// The timetables and the buses' days. The screen shows one of each, and a printout has them all.
import fields
import extra/data_table
import widgets/tabs
import ../rules/roster { Bus }
import ../rules/sheets { Sheet }
import ../rules/town { Route }
import ../state/desk
import ./marks { BusMark, RouteMark }

pub view Timetables() {
  var chosen = Route.riverside

  <section class="panel timetables">
    <header>
      <h2>"Timetables"</h2>
      <tabs.Tabs
        id="timetables"
        aria-label="Timetables"
        items={Route.all}
        selected={@chosen}
        on.select={@chosen = value}
      >
        view label(route) { <RouteMark route={route}/>" {route.title}" }
      </tabs.Tabs>
    </header>
    <tabs.Panel id="timetables">
      for route in Route.all {
        <div class="sheet route-{route.number}" class.chosen={route == @chosen}>
          <SheetTable sheet={sheets.timetable(desk.roster, route)}/>
        </div>
      }
    </tabs.Panel>
  </section>
}

pub view BusDays() {
  var wanted: Bus = 0
  live buses = List.filled_by(desk.roster.fleet(), bus => Bus(bus))

  // A change of plan may do away with the bus that was being looked at.
  live chosen: Bus = if @buses.has(@wanted) { @wanted } else { 0 }

  <section class="panel bus-days">
    <header>
      <h2>"Each bus’s day"</h2>
      <tabs.Tabs
        id="bus-days"
        aria-label="Buses"
        items={@buses}
        selected={@chosen}
        on.select={@wanted = value}
      >
        view label(bus) { <span class="sr-only">"Bus "</span><BusMark bus={bus}/> }
      </tabs.Tabs>
    </header>
    <tabs.Panel id="bus-days">
      for bus in @buses {
        <div class="sheet" class.chosen={bus == @chosen}>
          <SheetTable sheet={sheets.bus_day(desk.roster, bus)}/>
        </div>
      }
    </tabs.Panel>
  </section>
}

pub data Line { number: Int, cells: List<Text> }
pub Line is fields.Fields

// The columns change with the detours, so each one's field is its position.
view SheetTable(sheet: Sheet) {
  live columns = List.filled_by(
    sheet.headings.size,
    i => data_table.column("{i}", sheet.headings[i], has_data: false),
  )
  live lines = List.filled_by(sheet.rows.size, i => Line { number: i, cells: sheet.rows[i] })
  live table = data_table.table(@lines, line => "{line.number}", @columns, is_paged: false)

  <hgroup>
    <h3>{sheet.title}</h3>
    <p class="hint">{sheet.note}</p>
  </hgroup>
  <data_table.Table table={@table} label={sheet.title} cards={false} class="times">
    // The table's own body draws only the rows that are in view, and paper needs them all.
    view body() {
      for index in 0..@lines.size {
        row = @table.row_at(index) else continue
        <data_table.TableRow table={@table} index={index} row={row} cell={Cell}/>
      }
    }
  </data_table.Table>
}

view Cell(line: Line, field: Text) {
  if field.to_int() is some(position) and line.cells.get(position) is some(text) { {text} }
}
