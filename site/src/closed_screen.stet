// The jobs that are over, to look up when a car comes back.
import locale
import extra/data_table
import ../../src/closing
import ./layout { Plate, Shell }
import ./words

view ClosedScreen() at "/closed" in Shell {
  live jobs = await Server.closing.list()
  live columns = [
    data_table.column("plate", "Plate"),
    data_table.column("vehicle", "Car", cell_class: "wrap"),
    data_table.column("job", "Job", cell_class: "wrap"),
    data_table.column("stage", "Outcome", searchable: false),
    data_table.column("closed_at", "Closed"),
  ]
  live table = data_table.table(@jobs, job => job.id, @columns, default_sort: "-closed_at")

  <title>"Closed jobs"</title>
  <h1>"Closed jobs"</h1>
  if @jobs.is_empty() {
    <div class="empty">
      <h2>"No job has been closed yet"</h2>
      <p>"When the master signs a car off, its record is kept here."</p>
    </div>
  } else {
    <data_table.Search table={@table}/>
    <data_table.Table table={@table} label="Closed jobs">
      view cell(job, field) {
        match field {
          "plate" => <a class="row-link" href="/cars/{job.id}"><Plate text={job.plate}/></a>
          "stage" => <span class="badge" class.success={job.stage is :signed_off}>
            {words.stage(job.stage)}
          </span>
          "closed_at" => "{locale.moment_date(job.closed_at)}"
          else => "{@table.cell_text(job, field)}"
        }
      }
    </data_table.Table>
    <data_table.Footer table={@table}/>
  }
}
