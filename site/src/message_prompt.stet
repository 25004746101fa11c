// News about someone's places, with what they can do about it.
import ../../src/messages { Message }
import ../../src/places

pub view MessagePrompt(message: Message) {
  live person = message.notice.person

  <div class="prompt message" role="status">
    <p>
      <strong>{message.title}</strong>
      <span>{message.detail}</span>
      if message.choice is some(choice) and not choice.giving_up.is_empty() {
        <span>"To fill jars after all, you'd give up {choice.cost}."</span>
      }
    </p>
    if message.choice is some(choice) {
      <button
        class="big"
        on.click={await Server.places.switch(@person, choice.filling, choice.giving_up)}
      >
        "Fill jars after all"
      </button>
    }
    <button class="big" on.click={await Server.messages.dismiss(@person, message.notice.news)}>
      if message.notice.news is :choose_again(_) { "Keep my other places" } else { "Got it" }
    </button>
  </div>
}
