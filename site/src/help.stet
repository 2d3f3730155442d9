import widgets/dialog
import ./rules/encounter { right_name_charm }
import ./rules/evening { question_count }
import ./rules/listeners { Listener }
import ./rules/timing
import ./saved

pub view Help(on.close) {
  <dialog.Dialog aria-label="How to play" on.close={on.close()}>
    <div class="help stack">
      <h2 tabindex="-1" autofocus>"How to play"</h2>
      <p>"You have five dear friends to introduce, and you’ve forgotten who they are."</p>
      <p>
        <b>"Hold the button, or the space bar, to stall. "</b>
        "Every {timing.hint_gap_ms / 1000} seconds the stranger drops a hint, and your address book sorts itself. "
        "Cards that tie stay in alphabetical order."
      </p>
      <p>
        <b>"Listen closely. "</b>
        "A hint that you hear clearly is true, and rules out every card that it doesn’t fit. "
        "One that you half hear is right three times in four, so it only shifts the odds."
      </p>
      <p>
        <b>"Ask a leading question. "</b>
        "Choose a topic that the cards differ on, and the next hint is the true answer. "
        "You have {question_count} questions an evening, one to a guest, and they cost no charm. "
        "Until the answer comes, you can change the topic, or choose it again to take it back."
      </p>
      <p>
        "To choose, click or tap a topic, or press 1 to 4. "
        "If your mouse or finger is busy holding, slide it onto the topic and rest there a moment."
      </p>
      <p>
        <b>"Let go to say the top name. "</b>
        "The right one earns {right_name_charm} charm. A wrong one costs from {Listener.flatmate.gaffe}, "
        "in front of your flatmate, to {Listener.ambassador.gaffe}, in front of the Ambassador."
      </p>
      <p>
        <b>"Don’t drag it out. "</b>
        "Awkwardness grows every second, and comes off your charm either way. "
        "After {timing.breath_ms / 1000} seconds your breath runs out, and the name comes out with it."
      </p>
      <div>
        <p id="click-advice">
          "If you can’t hold, as with voice control or another tool that only clicks, turn this on."
        </p>
        <label>
          <input
            type="checkbox"
            role="switch"
            aria-describedby="click-advice"
            checked={saved.stalls_by_click}
            on.change={saved.set_stalls_by_click(checked)}
          />
          "Click to stall, click again to say"
        </label>
      </div>
      <p>
        "If you reload the page, or come back later in this browser, your evening is still there."
      </p>
      <button class="golden" on.click={on.close()}>"Back to the party"</button>
    </div>
  </dialog.Dialog>
}

// The short version, which is tucked into the first address book.
pub view NoteToSelf() {
  <aside class="note">
    <h3>"Note to self"</h3>
    <p><b>"Hold"</b> " to stall, and they’ll drop hints."</p>
    <p><b>"Ask"</b> " about a topic that the cards differ on."</p>
    <p><b>"Watch"</b> " the likeliest card rise to the top."</p>
    <p><b>"Let go"</b> " to say it, before this gets awkward."</p>
  </aside>
}
