// The jobs that are over, to look up when a car comes back.
import fields
import locale
import extra/data_table { Query }
import ../../share/spelling { plate_contains, plate_key }
import ../../src/closing { ClosedJob }
import ./layout { Plate, Shell }
import ./words

// The table finds a row that has each word of the search. So where the search is a spelling of some
// of a job's plate, the row has that spelling too.
data Row { closed: ClosedJob, plate_as_typed: Text }

Row is fields.Fields

fn rows_for(jobs: [ClosedJob], typed: Str) -> List<Row> {
  key = plate_key(typed)
  jobs.map(closed => Row {
    closed,
    plate_as_typed: if plate_contains(closed.plate, key) { typed } else { "" },
  })
}

view ClosedScreen() at "/closed" in Shell {
  live jobs = await Server.closing.list()
  var query = Query {}
  live typed = @query.search
  live rows = rows_for(@jobs, @typed)
  live columns = [
    data_table.column("closed.plate", "Plate", also_shows: ["plate_as_typed"]),
    data_table.column("closed.vehicle", "Car", cell_class: "wrap"),
    data_table.column("closed.job", "Job", cell_class: "wrap"),
    data_table.column("closed.stage", "Outcome", searchable: false),
    data_table.column("closed.closed_at", "Closed"),
  ]
  live table = data_table.table(
    @rows,
    row => row.closed.id,
    @columns,
    @query,
    default_sort: "-closed.closed_at",
    on.query: @query = value,
  )

  <title>"Closed jobs"</title>
  <h1>"Closed jobs"</h1>
  if @jobs.is_empty() {
    <div class="empty">
      <h2>"No job has been closed yet"</h2>
      <p>"When the master signs a car off, its record is kept here."</p>
    </div>
  } else {
    <data_table.Search table={@table}/>
    <data_table.Table table={@table} label="Closed jobs">
      view cell(row, field) {
        job = row.closed
        match field {
          "closed.plate" => <a class="row-link" href="/cars/{job.id}"><Plate text={job.plate}/></a>
          "closed.stage" => <span class="badge" class.success={job.stage is :signed_off}>
            {words.stage(job.stage)}
          </span>
          "closed.closed_at" => "{locale.moment_date(job.closed_at)}"
          else => "{@table.cell_text(row, field)}"
        }
      }
    </data_table.Table>
    <data_table.Footer table={@table}/>
  }
}
