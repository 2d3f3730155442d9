// How the player asks about each topic, without admitting to knowing nothing.
import ../rules/cards { Topic }

pub fn question(topic: Topic, variation: Int) -> Str { wordings(topic)[variation.floor_mod(3)] }

fn wordings(topic: Topic) -> [Str; 3] {
  match topic {
    :job => [
      "And are you still at… the old place?",
      "Do tell them what you do. You put it so well!",
      "And how is work? Still so… worky?",
    ]
    :pet => [
      "And how is the menagerie?",
      "And how is dear little… so-and-so?",
      "And who’s feeding the beast tonight?",
    ]
    :school => [
      "Do you ever miss the old school?",
      "Weren’t you at school at… oh, you say it!",
      "And where did you get such an education?",
    ]
    :hobby => [
      "Still doing your… weekend thing?",
      "And how is that little hobby of yours?",
      "Do tell them how you spend your Sundays!",
    ]
  }
}
