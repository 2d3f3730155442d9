// The picture: the listener, the player and the stranger, whose faces show how it's going.
import ../art/confetti { Confetti }
import ../art/looks
import ../art/person { DrinkingArm, Mood, Person, PresentingArms, Sweat }
import ../art/room { Room }
import ../game { Phase }
import ../rules/timing

pub view Scene() {
  live listener = game.introduction.listener()
  live awkwardness = timing.awkwardness(game.introduction.held)
  live stranger = looks.of_stranger(game.evening.party, @listener)

  <svg
    class="scene with-{@listener.name}"
    viewBox="0 0 800 520"
    preserveAspectRatio="xMidYMax meet"
    role="img"
    aria-label="You, between two guests at a party"
  >
    <Room/>
    <g transform="translate(150 318)">
      <g class="listener" key={@listener}>
        <Person
          looks={looks.of_listener(@listener)}
          mood={listener_mood(game.phase, @awkwardness)}
          gaze={4}
        />
        <DrinkingArm looks={looks.of_listener(@listener)}/>
      </g>
    </g>
    <g transform="translate(650 318) scale(-1 1)">
      <g class="stranger" key={@listener}>
        <Person looks={@stranger} mood={stranger_mood(game.phase, game.hints.size)} gaze={4}/>
        <DrinkingArm looks={@stranger}/>
      </g>
    </g>
    <g class="player" transform="translate(385 322) scale(1.08)">
      <PresentingArms looks={looks.player} is_waving={game.phase == :stalling}/>
      <Person
        looks={looks.player}
        mood={player_mood(game.phase, @awkwardness)}
        gaze={-3}
        flush={F64(@awkwardness) / 160.0}
      >
        <Sweat drops={if game.phase == :right { 0 } else { (@awkwardness + 6) / 12 }}/>
      </Person>
    </g>
    if game.phase == :right { <Confetti/> }
  </svg>
}

table player_mood(phase: Phase, awkwardness: Int) -> Mood {
  :waiting  | _      => :pleasant
  :right    | _      => :delighted
  :stalling | 0..=19 => :chatting
  :stalling | _      => :frantic
  _         | _      => :aghast
}

table listener_mood(phase: Phase, awkwardness: Int) -> Mood {
  :right | _       => :delighted
  :wrong | _       => :stony
  _      | 0..=13  => :pleasant
  _      | 14..=39 => :doubtful
  _      | 40..=69 => :stony
  _      | _       => :aghast
}

table stranger_mood(phase: Phase, hints: Int) -> Mood {
  :right    | _ => :delighted
  :wrong    | _ => :hurt
  _         | 0 => :pleasant
  :stalling | _ => :chatting
  _         | _ => :pleasant
}
