// The form that sets the video's title and frame rate.
import editing { Draft }
import ../../src/video { VideoDetails }
import ./forms { Field, FormButtons, FormDialog }

pub view VideoDialog(details: VideoDetails, on.close) {
  var draft = Draft.of(details)

  <FormDialog title="About this video" on.close={on.close()}>
    <form
      edits={edit @draft}
      key="video"
      on.submit={
        await Server.video.update(form)
        on.close()
      }
    >
      <Field label="Title" value={edit @draft.title} required autofocus/>
      <Field label="Frames a second" inputmode="numeric" value={edit @draft.frame_rate} required/>
      <p class="muted">
        "The rate only changes timecodes, which don't drop frames. For 23.976 enter 24, and for 29.97 enter 30."
      </p>
      <FormButtons submit="Save" on.cancel={on.close()}/>
    </form>
  </FormDialog>
}
