// The uses of the video, and what a performer has said to each.

pub table Use | title: Str    | meaning: Str {
  broadcast   | "Broadcast"   | "On television, such as a music channel."
  online      | "Online"      | "On video sites, streaming services and social media."
  advertising | "Advertising" | "In paid promotion, for the music or for anything else."
}

pub table Answer | label: Str {
  unanswered     | "No answer"
  allowed        | "Allowed"
  refused        | "Not allowed"
}

pub data Permission {
  broadcast: Answer = :unanswered,
  online: Answer = :unanswered,
  advertising: Answer = :unanswered,
}

pub fn Permission.answer(self, use: Use) -> Answer {
  match use {
    :broadcast => @broadcast
    :online => @online
    :advertising => @advertising
  }
}

pub fn Permission.allows(self, use: Use) -> Bool { @answer(use) is :allowed }

// Silence is never taken for a yes.
claim every use: Use { not Permission {}.allows(use) }

pub fn Permission.with_answer(self, use: Use, answer: Answer) -> Permission {
  // An answer for one use says nothing about the others.
  claim every asked: Use {
    result.answer(asked) == if asked == use { answer } else { @answer(asked) }
  }

  match use {
    :broadcast => Permission { ..self, broadcast: answer }
    :online => Permission { ..self, online: answer }
    :advertising => Permission { ..self, advertising: answer }
  }
}

pub data PastAnswer { at: Moment, use: Use, is_yes: Bool }
