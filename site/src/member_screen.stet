// What editors see of one person in the cast.
import calls
import router
import widgets/dialog
import ../../share/permission { Use }
import ../../src/cast { CastMember, Untraced }
import ../../src/video
import ./answers { AnswerBadge, History, UseIcon }
import ./layout { Shell }
import ./lookups { name_and_address }
import ./whereabouts { Whereabouts }

view MemberScreen(id: Text) at "/cast/{id}" in Shell {
  live record = await Server.cast.record(id)
  live everyone = await Server.cast.list()
  live details = await Server.video.details()
  live member = @record.member

  <title>{@member.name}</title>
  <header>
    <hgroup>
      <h1>{@member.name}</h1>
      <p>{@member.email else "Not traced yet, so none of their frames can be cleared."}</p>
    </hgroup>
    if @member.email is none and @record.time.takes.is_empty() { <RemoveButton member={@member}/> }
  </header>
  if @member.email is not none {
    <div class="columns thirds">
      for use in Use.all {
        <div class="card row">
          <UseIcon use={use}/><strong>{use.title}</strong>
          <span class="end"><AnswerBadge answer={@member.permission.answer(use)}/></span>
        </div>
      }
    </div>
  } else if not @record.time.takes.is_empty() {
    <IdentifyForm untraced={Untraced { id, takes: @record.time.takes }} everyone={@everyone}/>
  }
  <section>
    <h2>"Where they appear"</h2>
    <Whereabouts time={@record.time} rate={@details.frame_rate}/>
  </section>
  if @member.email is not none {
    <section><h2>"Their answers so far"</h2><History history={@record.history}/></section>
  }
}

view IdentifyForm(untraced: Untraced, everyone: [CastMember]) {
  live decision = calls.deciding_on(untraced)

  <form
    class="card short-form"
    on.submit={
      await Server.cast.identify(@decision.seen, form)
      router.replace("/cast")
    }
  >
    <h2>"Have you found them?"</h2>
    <p class="muted">
      "Invite them to the cast, and then pick them here. These appearances become theirs, and follow their answers. That can't be undone."
    </p>
    <label>
      "This is"
      <select name="performer_id" required>
        <option value="">"Choose a performer"</option>
        for member in everyone if member.email is not none {
          <option value={member.id}>{name_and_address(member)}</option>
        }
      </select>
    </label>
    <button class="primary">"Move the appearances"</button>
  </form>
}

view RemoveButton(member: CastMember) {
  <button
    on.click={
      if await dialog.confirm("Remove “{member.name}”?", accept: "Remove", is_destructive: true) {
        await Server.cast.remove_untraced(member.id)
        router.replace("/cast")
      }
    }
  >
    "Remove from the cast"
  </button>
}
