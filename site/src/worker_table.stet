// Everyone who did a kind of work or would like to learn it, including those whose piece of the bar
// is too narrow for a name.
import fields
import locale
import time { Date }
import extra/data_table
import ../../share/chart { NamedWork }
import ../../share/hours { figure, Hours }
import ../../share/percent { percent }
import ./words

pub data Worker { id: Text, name: Text, hours: Hours, wished_since: Date? }
pub Worker is fields.Fields

fn workers_of(named: NamedWork, wished_since: Map<Text, Date>) -> List<Worker> {
  (work, chart) = (named.work, named.chart)
  member_ids = work.bar.hours.keys() + work.learner_ids.filter(id => not work.bar.hours.has(id))
  member_ids.map(id => Worker {
    id,
    name: words.with_standing(chart.member(id)),
    hours: work.bar.hours_of(id),
    wished_since: wished_since.get(id),
  })
}

pub view WorkerTable(named: NamedWork, wished_since: Map<Text, Date>) {
  live workers = workers_of(named, wished_since)
  live columns = [
    data_table.column("name", "Name", cell_class: "wrap"),
    data_table.column("hours", "Hours"),
    data_table.column("share", "Share", numeric: true, has_data: false),
    data_table.column("wished_since", "Keen to learn since", numeric: true),
  ]

  live table =
    data_table.table(@workers, worker => copy worker.id, @columns, default_sort: "-hours")

  if @workers.is_empty() { return }
  <data_table.Table table={@table} label="Workers and learners">
    view cell(worker, field) {
      match field {
        "hours" => "{figure(worker.hours)}"
        "share" => "{percent(worker.hours, named.work.bar.total())}"
        "wished_since" => if worker.wished_since is some(day) { {locale.date(day)} } else { "–" }
        else => "{worker.name}"
      }
    }
  </data_table.Table>
  if @table.page_count > 1 { <data_table.Footer table={@table}/> }
}
