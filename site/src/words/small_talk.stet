// What the other guests say before and after the introduction.
import ../rules/listeners { Listener }

pub data Part { title: Str, asks: Str, approves: Str, winces: Str }

pub fn part(listener: Listener) -> Part {
  match listener {
    :flatmate => Part {
      title: "Your flatmate",
      asks: "Ooh, who’s this? Introduce us!",
      approves: "Cool. Love that name.",
      winces: "This is going in the group chat.",
    }
    :aunt => Part {
      title: "Aunt Prudence",
      asks: "Manners, dear. Who is your friend?",
      approves: "So nicely brought up.",
      winces: "I shall be telephoning your mother.",
    }
    :boss => Part {
      title: "Your boss",
      asks: "You’re our people person. Who’s this?",
      approves: "That’s management material.",
      winces: "Let’s find ten minutes on Monday.",
    }
    :ex => Part {
      title: "Your ex",
      asks: "I hear you listen now. So who’s this?",
      approves: "Oh. You really have changed.",
      winces: "You did that to me at the altar.",
    }
    :ambassador => Part {
      title: "The Ambassador",
      asks: "You may present your companion.",
      approves: "Splendid. The treaty is back on.",
      winces: "My government will hear of this.",
    }
  }
}

const greetings = [
  "There you are! It’s been ages!",
  "Well, if it isn’t my favorite person!",
  "I still have your ladder, you know!",
  "You! We’ll always have Lisbon!",
  "I loved your speech at my wedding!",
]

const thanks = [
  "Oh, you say the sweetest things!",
  "And I thought you’d forgotten me!",
  "The one and only!",
  "Nobody introduces me like you do.",
  "Stop it, I’m blushing!",
]

const reproaches = [
  "We shared a tent.",
  "I’m your emergency contact.",
  "You have a key to my house.",
  "It’s on the mug that you gave me.",
  "We had lunch yesterday.",
]

pub fn greeting(variation: Int) -> Str { greetings[variation.floor_mod(greetings.size)] }

pub fn thank_you(variation: Int) -> Str { thanks[variation.floor_mod(thanks.size)] }

pub fn correction(name: Str, variation: Int) -> Text {
  "It’s {name}. {reproaches[variation.floor_mod(reproaches.size)]}"
}
