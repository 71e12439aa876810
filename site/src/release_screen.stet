// Where a performer says how their image may be used.
import calls
import icons { Icon }
import ../../src/release { Choice }
import ../../src/removals
import ../../src/screen_time
import ../../src/video
import ./answers { AnswerBadge, History, UseIcon }
import ./layout { Shell }
import ./own_removals { OwnRemovals }
import ./whereabouts { Whereabouts }

view ReleaseScreen() at "/release" in Shell {
  live mine = await Server.release.mine()
  live time = await Server.screen_time.mine()
  live removed = await Server.removals.mine()
  live details = await Server.video.details()

  <title>"Your release"</title>
  <header>
    <hgroup>
      <h1>"How may your image be used?"</h1>
      <p>
        "Only you can change these answers, and you can do so at any time. Each covers the whole video, however it's cut."
      </p>
    </hgroup>
  </header>
  <div class="columns thirds">
    for choice in @mine.choices { <ChoiceCard choice={choice}/> }
  </div>
  <section>
    <h2>"Where you appear"</h2>
    <Whereabouts time={@time} rate={@details.frame_rate} was_logged={not @removed.is_empty()}/>
  </section>
  if not @removed.is_empty() { <OwnRemovals removals={@removed}/> }
  <section>
    <h2>"Your answers so far"</h2>
    <History history={@mine.history}/>
  </section>
}

view ChoiceCard(choice: Choice) {
  live decision = calls.deciding_on(choice)

  <div class="card stack choice">
    <div class="row">
      <UseIcon use={choice.use}/>
      <h2>{choice.use.title}</h2>
      <span class="end"><AnswerBadge answer={choice.answer}/></span>
    </div>
    <p class="muted">{choice.use.meaning}</p>
    <div class="pair">
      <button
        class="yes"
        aria-label="Allow {choice.use.name}"
        aria-pressed={choice.answer is :allowed}
        on.click={await Server.release.allow(@decision.seen)}
      >
        <Icon name={icons.check}/>"Allow"
      </button>
      <button
        class="no"
        aria-label="Don't allow {choice.use.name}"
        aria-pressed={choice.answer is :refused}
        on.click={await Server.release.refuse(choice.use)}
      >
        <Icon name={icons.x}/>"Don't allow"
      </button>
    </div>
  </div>
}
