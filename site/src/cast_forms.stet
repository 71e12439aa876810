// The two ways to add someone to the cast.
import widgets/toasts
import ../../src/cast
import ../../src/people
import ../../src/roles { Role }
import ./forms { Field, FormButtons, FormDialog }

pub view InviteDialog(title: Str, role: Role, on.close) {
  <FormDialog title={title} on.close={on.close()}>
    <p class="muted">
      "They get a link to choose a password, and then answer for themselves. You can log them in takes straight away."
    </p>
    <form
      on.submit={
        // allow(unchecked-edit): the role comes from the button that opened this, and isn't saved yet.
        await Server.people.invite(form)
        toasts.show("The invitation is on its way.", kind: :success)
        on.close()
      }
    >
      <Field label="Their name" name="name" required autofocus autocomplete="off"/>
      <Field label="Their email" name="email" type="email" required autocomplete="off"/>
      <input type="hidden" name="role" value={role.name}/>
      <FormButtons submit="Send invitation" on.cancel={on.close()}/>
    </form>
  </FormDialog>
}

pub view UntracedDialog(on.close) {
  <FormDialog title="Add someone untraced" on.close={on.close()}>
    <p class="muted">
      "For someone who was caught on film, and whom you can't reach yet. Their frames stay uncleared until you find them."
    </p>
    <form
      on.submit={
        _ = await Server.cast.add_untraced(form)
        on.close()
      }
    >
      <Field
        label="Describe them"
        name="name"
        placeholder="Man with a dog"
        required
        autofocus
        autocomplete="off"
      />
      <FormButtons submit="Add to the cast" on.cancel={on.close()}/>
    </form>
  </FormDialog>
}
