// One introduction, hint by hint: each card's chance above, and the charm for letting go below.
import ../rules/cards { Card }
import ../rules/encounter { Encounter, Release }
import ../rules/hindsight
import ../rules/introduction { Outcome }
import ../rules/ranking
import ../rules/timing { hint_count }
import ../words/figures

const left = 42
const column_width = 46
const right = left + (hint_count + 1) * column_width

fn x_of(hints: Int) -> Int { left + hints * column_width + column_width / 2 }

fn y_of_percent(percent: Int) -> Int { 150 - percent }

fn y_of_charm(charm: Int) -> F64 { 232.0 - F64(charm) / 3.0 }

pub view Chart(outcome: Outcome) {
  shown = timing.hints_by(outcome.release.held)
  releases = hindsight.every_release(outcome)
  answer_number = outcome.question.map(question => question.answer_number())
  answer_note = answer_number.map(number => ". The answer is hint {number}") else ""

  <svg
    class="chart"
    viewBox="0 0 470 372"
    role="img"
    aria-label="Charm for letting go after 0 to {hint_count} hints: {releases.map(release => figures.signed(release.charm)).join(", ")}{answer_note}"
  >
    <g class="yours"><Band hints={shown} label="You"/></g>
    if shown < hint_count { <g class="next"><Band hints={shown + 1} label="Next"/></g> }
    if answer_number is some(hints) { <AnswerMark x={x_of(hints)}/> }
    <text class="title" x="0" y="14">"Each card’s chance"</text>
    for percent in [0, 50, 100] {
      <path class="rule" d="M{left} {y_of_percent(percent)}H{right}"/>
      <text x={left / 2 - 2} y={y_of_percent(percent) + 4}>"{percent}%"</text>
    }
    <Chances outcome={outcome}/>
    <text class="title" x="0" y="175">"Charm for letting go"</text>
    <path class="rule" d="M{left} {y_of_charm(0)}H{right}"/>
    for hints, release in releases key hints {
      <Bar x={x_of(hints)} release={release}/>
      <text x={x_of(hints)} y="330">"{hints}"</text>
    }
    <text x={(left + right) / 2} y="368">"Hints heard"</text>
  </svg>
}

// It's in two parts, so that it runs behind neither caption.
view Band(hints: Int, label: Str) {
  x = x_of(hints) - column_width / 2

  <rect x={x} y="22" width={column_width - 1} height="135" rx="6"/>
  <rect x={x} y="182" width={column_width - 1} height="155" rx="6"/>
  <text x={x_of(hints)} y="38">{label}</text>
}

// A ring round the hint's number, and a line through the chances that it brings.
view AnswerMark(x: Int) {
  <g class="answer">
    <path d="M{x} {y_of_percent(100)}V{y_of_percent(0)}"/>
    <circle cx={x} cy="325.5" r="9"/>
    <text x={x} y="350">"Answer"</text>
  </g>
}

view Chances(outcome: Outcome) {
  encounter = outcome.with_answer

  for card in encounter.book key card.name {
    <polyline class="other" points={course(card, encounter)}/>
  }
  if not outcome.release.is_right {
    <polyline class="mistaken" points={course(outcome.release.said, encounter)}/>
  }
  <polyline class="actual" points={course(encounter.stranger, encounter)}/>
}

fn course(card: Card, encounter: Encounter) -> Text {
  points = List.filled_by(hint_count + 1, hints => {
    "{x_of(hints)},{y_of_percent(ranking.percent(card, encounter.book, encounter.script[..hints]))}"
  })

  points.join(" ")
}

view Bar(x: Int, release: Release) {
  (base, tip) = (y_of_charm(0), y_of_charm(release.charm))

  <g class="payoff" class.wrong={not release.is_right}>
    <title>"{release.said.name}, {release.percent}%"</title>
    <rect x={x - 14} y={min(base, tip)} width="28" height={(tip - base).abs()} rx="2"/>
    <text x={x} y={if release.is_right { tip - 4.0 } else { tip + 14.0 }}>
      {figures.signed(release.charm)}
    </text>
  </g>
}
