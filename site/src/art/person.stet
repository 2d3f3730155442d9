// A guest, from the waist up, drawn around the middle of the head.
import ./costume { BackHair, FrontHair, Lenses, Trimmings }
import ./looks { Looks }

// `worry` lifts the inner ends of the eyebrows, and `eye` is half the height of an eye.
pub table Mood | worry: Int | eye: Int {
  pleasant     | 1          | 9
  chatting     | 2          | 9
  frantic      | 8          | 12
  doubtful     | -3         | 6
  stony        | -6         | 4
  aghast       | 9          | 13
  hurt         | 7          | 8
  delighted    | 3          | 0
}

// `gaze` moves the pupils sideways. The children are drawn over the face.
pub view Person(looks: Looks, mood: Mood, gaze: Int, flush: F64 = 0.0, children: view()) {
  <path d="M-74 240L-70 120Q-68 76-22 64H22Q68 76 70 120L74 240Z" fill={looks.cloth.color}/>
  <path d="M-17 40V66Q0 88 17 66V40Z" fill={looks.skin.color}/>
  <path d="M-17 40V58Q0 68 17 58V40Z" fill="#00000022"/>
  <Trimmings outfit={looks.outfit}/>
  <g class="head mood-{mood.name}">
    <g fill={looks.dye.color}><BackHair hair={looks.hair}/></g>
    <g fill={looks.skin.color}>
      <circle cx="-46" cy="6" r="9"/>
      <circle cx="46" cy="6" r="9"/>
      <ellipse rx="46" ry="55"/>
    </g>
    <ellipse class="flush" rx="46" ry="55" fill="#ee3040" opacity={flush}/>
    <Face mood={mood} gaze={gaze}/>
    <g fill={looks.dye.color}><FrontHair hair={looks.hair}/></g>
    <Lenses eyewear={looks.eyewear}/>
    children()
  </g>
}

view Face(mood: Mood, gaze: Int) {
  for side in [-1, 1] {
    <circle cx={side * 30} cy="19" r="9" fill="#ee504033"/>
    <path class="line" d="M{side * 9} {-19 - mood.worry}Q{side * 19} -24 {side * 29} -19"/>
    if mood == :delighted {
      <path class="line" d="M{side * 10} 0q{side * 8} -12 {side * 16} 0"/>
    } else {
      <g class="eye">
        <ellipse cx={side * 18} cy="-3" rx="9.5" ry={mood.eye} fill="white"/>
        <circle class="pupil" cx={side * 18 + gaze} cy="-3" r="4.2" fill="#2b1d33"/>
      </g>
    }
  }
  <path class="line" d="M0 4q{gaze * 3} 11 0 12" opacity="0.35"/>
  <Mouth mood={mood}/>
}

view Mouth(mood: Mood) {
  match mood {
    :pleasant => <path class="line" d="M-15 28Q0 42 15 28"/>
    :doubtful => <path class="line" d="M-11 34L12 30"/>
    :stony | :hurt => <path class="line" d="M-13 37Q0 27 13 37"/>
    :aghast => <ellipse cy="35" rx="9" ry="12" fill="#5c1a2a"/>
    :frantic => {
      <g class="mouth">
        <rect
          x="-23"
          y="23"
          width="46"
          height="20"
          rx="9"
          fill="white"
          stroke="#5c1a2a"
          stroke-width="2"
        />
        <path d="M-23 33H23" stroke="#5c1a2a" stroke-width="6"/>
      </g>
    }
    :chatting | :delighted => {
      <g class="mouth">
        <path d="M-18 25H18C16 50-16 50-18 25Z" fill="#5c1a2a"/>
        <path d="M-15 26H15L13 32H-13Z" fill="white"/>
      </g>
    }
  }
}

pub view DrinkingArm(looks: Looks) {
  <g class="drink">
    <path class="sleeve shade" d="M-60 112L-84 186L-28 178"/>
    <path class="sleeve" d="M-58 102L-84 182L-28 174" stroke={looks.cloth.color}/>
    <path d="M-44 122H8L-16 152V192H-4V196H-32V192H-20V152Z" fill="#eaf6f7dd"/>
    <path d="M-37 128H1L-18 150Z" fill="#f6c35c"/>
    <circle cx="-13" cy="130" r="4.5" fill="#5f8a35"/>
    <circle cx="-21" cy="173" r="13" fill={looks.skin.color}/>
  </g>
}

// One hand is on the hip, and the other is held out toward the stranger.
pub view PresentingArms(looks: Looks, is_waving: Bool) {
  <path class="sleeve" d="M-56 100L-100 166L-66 214" stroke={looks.cloth.color}/>
  <path class="sleeve" d="M56 100L88 168" stroke={looks.cloth.color}/>
  <g class="forearm" class.waving={is_waving}>
    <path
      class="fingers"
      d="M128 140L156 126M128 146L157 134M128 138L133 119"
      stroke={looks.skin.color}
    />
    <path class="sleeve" d="M88 168L118 149" stroke={looks.cloth.color}/>
  </g>
}

pub view Sweat(drops: Int) {
  for i, spot in [(38, -26), (-40, -18), (60, -44), (-64, -40), (70, -6)] key i {
    if i < drops {
      <path
        class="drop"
        style.animation-delay="{i * -370}ms"
        d="M{spot.0} {spot.1}c-13 18 13 18 0 0Z"
      />
    }
  }
}
