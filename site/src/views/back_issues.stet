import extra/data_table
import ../saves

pub view BackIssues() {
  live columns = [
    data_table.column("number", "No.", width: 80),
    data_table.column("headline", "Headline", cell_class: "old-headline"),
    data_table.column("accused", "Blamed", width: 190),
    data_table.column("turns", "Turns", width: 100, numeric: true),
  ]

  live table =
    data_table.table(saves.back_issues.issues, issue => "{issue.number}", @columns, is_paged: false)

  <section class="back-issues">
    <h2>"Back issues"</h2>
    <data_table.Table
      table={@table}
      label="Back issues"
      empty="Nobody has been blamed for anything yet. The editor is confident."
    >
      view cell(issue, field) {
        if field == "turns" {
          "{issue.turns.to_fixed(1)}"
        } else {
          if field == "headline" and issue.is_fired { <mark>"Fired"</mark> " " }
          "{@table.cell_text(issue, field)}"
        }
      }
    </data_table.Table>
  </section>
}
