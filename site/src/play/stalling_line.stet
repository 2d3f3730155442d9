// What the player is saying to fill the time, which is both shown in a bubble and voiced.
import ../game
import ../rules/question { status_at }
import ../words/compliments
import ../words/questions

live line_start = compliments.line_start(game.introduction.held)

// A question takes the compliment's place. Once it's answered, it stays until the next line is due.
pub live text: Text = match status_at(game.introduction.question, @line_start) {
  :waiting(topic) => questions.question(topic, game.variation)
  else => compliments.compliment(game.introduction.held, game.variation)
}
