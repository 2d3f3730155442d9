// What the player is saying to fill the time, which is both shown in a bubble and voiced.
import ../game
import ../words/compliments
import ../words/questions

// A question takes the compliment's place. Once it's answered, it stays until the next line is due.
pub live text: Text = match game.introduction.question {
  some(question) if not question.is_answered_by(compliments.line_start(game.introduction.held)) =>
    questions.question(question.topic, game.variation)
  else => compliments.compliment(game.introduction.held, game.variation)
}
