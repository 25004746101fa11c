// The table of who worked how long, and what they get.
import extra/data_table
import ../../src/jars { Line }

pub fn time_text(minutes: Int) -> Text {
  if minutes < 60 { return "{minutes} min" }
  if minutes % 60 == 0 { "{minutes / 60} h" } else { "{minutes / 60} h {minutes % 60} min" }
}

pub view SharesTable(lines: List<Line>, has_jars: Bool) {
  live columns = [
    data_table.column("name", "Name", cell_class: "wrap"),
    data_table.column("minutes", "Time"),
    data_table.column("jars", "Jars"),
  ]
  live table = data_table.table(lines, line => line.person, @columns, is_paged: false)

  <data_table.Table
    table={@table}
    label="Shares"
    empty="Nobody has started work yet."
    cards={false}
    class="shares"
  >
    view cell(line, field) {
      match field {
        "name" => <span class="name" class.me={line.is_me}>{line.name}</span>
        "minutes" => {
          <span class="minutes">{time_text(line.minutes)}</span>
          if line.correction != 0 {
            <small>
              "{time_text(line.correction.abs())} {if line.correction > 0 { "added" } else { "taken off" }}"
            </small>
          }
        }
        else => <strong class="jars">
          if has_jars { "{line.jars}" } else { "–" }
        </strong>
      }
    }
  </data_table.Table>
}
