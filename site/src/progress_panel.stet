// A leader's table of how each member is getting on with a puzzle.
import extra/data_table
import ../../src/progress
import ./standing { StandingBadge }

pub view ProgressPanel(puzzle_id: Text) {
  live members = Server.progress.members(puzzle_id)
  live columns = [
    data_table.column("name", "Member"),
    data_table.column("standing", "Solution"),
    data_table.column("attempts", "Attempts", numeric: true),
    data_table.column("hints_opened", "Hints opened", numeric: true),
    data_table.column("hints_written", "Hints written", numeric: true),
    data_table.column("pairs_judged", "Pairs judged", numeric: true),
  ]
  live table = data_table.table(@members, member => member.id, @columns, default_sort: "name")

  <div class="stack">
    <data_table.Table table={@table} label="Members" empty="Nobody has joined the circle yet.">
      view cell(member, field) {
        match field {
          "name" if member.attempts > 0 => <a href="/marking/{puzzle_id}/{member.id}">
            {member.name}
          </a>
          "standing" if member.standing is :untried => <span class="muted">"None sent"</span>
          "standing" => <StandingBadge standing={member.standing}/>
          else => "{@table.cell_text(member, field)}"
        }
      }
    </data_table.Table>
    <data_table.Footer table={@table}/>
  </div>
}
