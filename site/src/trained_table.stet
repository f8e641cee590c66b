// Who is trained in one kind of work, by whom and when.
import calls
import fields
import icons { Icon }
import locale
import extra/data_table
import widgets/dialog
import ../../share/apprenticeship { Trained }
import ../../share/detail { Detail }
import ../../src/apprenticeships
import ./words

pub data Line { mark: Trained, name: Text, teacher: Text }
pub Line is fields.Fields

fn lines_of(detail: Detail) -> List<Line> {
  detail.trained.map(mark => Line {
    mark,
    name: words.with_standing(detail.chart.member(mark.member_id)),
    teacher: detail.chart.member(mark.teacher_id).name,
  })
}

pub view TrainedTable(kind_id: Text, detail: Detail, my_id: Text, is_planner: Bool) {
  live lines = lines_of(detail)
  live columns = [
    data_table.column("name", "Name", cell_class: "wrap"),
    data_table.column("teacher", "Trained by", cell_class: "wrap"),
    data_table.column("mark.day", "Signed off"),
    data_table.actions_column("Actions"),
  ]

  live table =
    data_table.table(@lines, line => copy line.mark.member_id, @columns, default_sort: "name")

  if @lines.is_empty() { return }
  <div class="card stack trained">
    <h2>"Who is trained"</h2>
    <data_table.Table table={@table} label="Trained members">
      view cell(line, field) {
        match field {
          "mark.day" => "{locale.date(line.mark.day)}"
          "actions" => if is_planner or line.mark.member_id == my_id {
            <RemoveMark kind_id={kind_id} line={line}/>
          }
          else => "{@table.cell_text(line, field)}"
        }
      }
    </data_table.Table>
    if @table.page_count > 1 { <data_table.Footer table={@table}/> }
  </div>
}

view RemoveMark(kind_id: Text, line: Line) {
  live decision = calls.deciding_on(line.mark)

  <button
    class="ghost icon small"
    aria-label="Remove the trained mark of {line.name}"
    on.click={
      if await dialog.confirm(
        "Remove the trained mark of {line.name}? Only a new apprenticeship can bring it back.",
        accept: "Remove it",
        is_destructive: true,
      ) {
        await Server.apprenticeships.remove_mark(kind_id, @decision.seen)
      }
    }
  >
    <Icon name={icons.trash}/>
  </button>
}
