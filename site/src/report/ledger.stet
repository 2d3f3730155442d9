// Each release, beside what one more hint would have brought.
import fields
import icons { Icon }
import extra/data_table
import ../rules/encounter { Release }
import ../rules/hindsight
import ../rules/introduction { Outcome }
import ../words/figures
import ../words/gossip
import ../words/small_talk

data Line { position: Int }
Line is fields.Fields

const headings = [
  ("listener", "Introduced to"), ("release", "You said"), ("wait", "With one more hint"),
  ("gain", "Gain from waiting"), ("lesson", "In short"),
]

pub view Ledger(outcomes: List<Outcome>) {
  live columns = headings.map(
    ((field, label)) => data_table.column(
      field,
      label,
      sortable: false,
      numeric: field == "gain",
      has_data: false,
    )
  )
  live lines = List.filled_by(outcomes.size, position => Line { position })
  live table = data_table.table(@lines, line => "{line.position}", @columns)

  <data_table.Table table={@table} label="Your introductions" class="ledger">
    view cell(line, field) { <Cell outcome={outcomes[line.position]} field={field}/> }
  </data_table.Table>
}

view Cell(outcome: Outcome, field: Str) {
  later = hindsight.one_more_hint(outcome)?.release

  match field {
    "listener" => <span>
      <b>{small_talk.part(outcome.listener()).title}</b>
      if outcome.answered() is some(question) {
        " " <small class="asked">"Asked: {question.topic.label}"</small>
      }
    </span>
    "release" => <Said release={outcome.release}/>
    "wait" => if later is some(release) { <Said release={release}/> } else { "No hints were left" }
    "gain" => <b class="figure">{figures.signed(hindsight.gain(outcome))}</b>
    else => <i>{gossip.lesson(outcome.release.is_right, later?.is_right)}</i>
  }
}

view Said(release: Release) {
  <span class="said" class.wrong={not release.is_right}>
    <Icon name={if release.is_right { icons.check } else { icons.x }}/>
    <span>{release.said.name}</span>
    <span class="sr-only">
      if release.is_right { "(right)" } else { "(wrong)" }
    </span>
    <b class="figure">{figures.signed(release.charm)}</b>
  </span>
}
