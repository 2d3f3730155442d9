// Hair and clothes. Everything is drawn around the middle of the head.
import ./looks { Eyewear, Hair, Outfit }

pub view BackHair(hair: Hair) {
  match hair {
    :bob => <path d="M-62 40C-74-40-44-70 0-70S74-40 62 40Q60 58 36 56H-36Q-60 58-62 40Z"/>
    :bun => <circle cy="-72" r="23"/>
    :curls => {
      for i, spot in [(-50, 8), (-52, -24), (-34, -50), (0, -60), (34, -50), (52, -24), (50, 8)]
          key i {
        <circle cx={spot.0} cy={spot.1} r="24"/>
      }
    }
    :tufts => <path d="M-36-38Q-70-36-58-18Q-72-4-48 8H48Q72-4 58-18Q70-36 36-38Z"/>
    :quiff | :beanie => <ellipse cy="-16" rx="52" ry="44"/>
  }
}

pub view FrontHair(hair: Hair) {
  match hair {
    :quiff => <path d="M-47-10C-58-62-14-80 22-74Q44-72 52-82C62-48 30-34-6-38Q-38-42-47-10Z"/>
    :bob => <path d="M-50-4C-54-76 54-76 50-4Q36-24 22-40Q-10-22-42-26Z"/>
    :bun => <path d="M-49-2C-58-80 58-80 49-2Q40-36 0-44Q-40-36-49-2Z"/>
    :curls => <path d="M-48-22Q-30-22-26-38Q-12-28 0-40Q12-28 26-38Q30-22 48-22L36-60H-36Z"/>
    :beanie => {
      <circle cy="-86" r="11" fill="#fff3da"/>
      <path d="M-48-38C-48-94 48-94 48-38Z" fill="#e5a634"/>
      <rect x="-52" y="-50" width="104" height="19" rx="8" fill="#c98722"/>
    }
    :tufts => <path d="M0 18Q-16 10-24 20Q-32 24-37 14Q-36 36 0 25Q36 36 37 14Q32 24 24 20Q16 10 0 18Z"/>
  }
}

pub view Trimmings(outfit: Outfit) {
  match outfit {
    :bow_tie => {
      <Shirt/>
      <path d="M0 80L-22 68V92ZM0 80L22 68V92ZM-5 74H5V86H-5Z" fill="#b83a4b"/>
    }
    :necktie => {
      <Shirt/>
      <path d="M-8 72H8L4 84L10 126L0 150L-10 126L-4 84Z" fill="#7d2637"/>
    }
    :pearls => <path
      d="M-27 70C-34 128 34 128 27 70"
      fill="none"
      stroke="#fff9ec"
      stroke-width="10"
      stroke-linecap="round"
      stroke-dasharray="0 11"
    />
    :stripes => <path
      d="M-64 104H64M-68 134H68M-70 164H70M-71 194H71"
      stroke="#fff3dabb"
      stroke-width="11"
    />
    :scarf => {
      <path d="M8 76H32L38 156H12Z" fill="#e2cfa8"/>
      <rect x="-33" y="56" width="66" height="28" rx="14" fill="#fff3da"/>
    }
    :sash => {
      <Shirt/>
      <path d="M-56 80L-36 70L71 190V222Z" fill="#c8384a"/>
      <path d="M32 98H46V118H32Z" fill="#5ba7d6"/>
      <circle cx="39" cy="124" r="10" fill="#f6c35c"/>
    }
  }
}

view Shirt() {
  <path d="M-24 66L-40 96L0 176L40 96L24 66L0 74Z" fill="#00000022"/>
  <path d="M-23 64L0 152L23 64L0 74Z" fill="white"/>
}

pub view Lenses(eyewear: Eyewear) {
  match eyewear {
    :bare => {}
    :glasses => {
      <g fill="#ffffff22" stroke="#2b1d33" stroke-width="2.5">
        <circle cx="-19" cy="-3" r="15"/>
        <circle cx="19" cy="-3" r="15"/>
        <path d="M-4-5H4M-34-5H-46M34-5H46"/>
      </g>
    }
    :monocle => {
      <g fill="none" stroke="#f6c35c" stroke-width="2.5">
        <circle cx="18" cy="-3" r="15"/>
        <path d="M32 3Q58 50 39 98" stroke-width="1.5"/>
      </g>
    }
  }
}
