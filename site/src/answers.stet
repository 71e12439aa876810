// How uses and answers are shown, to performers and editors alike.
import icons { Icon }
import locale
import ../../share/permission { Answer, PastAnswer, Use }

pub view UseIcon(use: Use) {
  match use {
    :broadcast => <Icon name={icons.tv}/>
    :online => <Icon name={icons.globe}/>
    :advertising => <Icon name={icons.megaphone}/>
  }
}

pub view AnswerBadge(answer: Answer) {
  match answer {
    :unanswered => <span class="badge warning">{answer.label}</span>
    :allowed => <span class="badge success">{answer.label}</span>
    :refused => <span class="badge danger">{answer.label}</span>
  }
}

pub view History(history: [PastAnswer]) {
  if history.is_empty() { <p class="empty">"There are no answers yet."</p> }
  <ul class="list history">
    for i, past in history key i {
      <li>
        if past.is_yes {
          <span class="status success">"Allowed {past.use.name}"</span>
        } else {
          <span class="status danger">"Said no to {past.use.name}"</span>
        }
        <small class="muted end">{locale.date_time(past.at)}</small>
      </li>
    }
  </ul>
}
