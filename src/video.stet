// The video's title and frame rate.
import calls { Edit }
import server/backend { Staff, User }
import ../share/timecode { FrameRate }
import ./footage { Video, VideoTitle }
import ./state { State }

pub data VideoDetails { title: VideoTitle, frame_rate: FrameRate }

fn VideoDetails.new(saved: Video) -> VideoDetails {
  VideoDetails { title: saved.title, frame_rate: saved.frame_rate }
}

export query details(_user: User, db: State) -> VideoDetails { VideoDetails(db.video) }

export mutation update(_editor: Staff, edit db: State, change: Edit<VideoDetails>) -> VideoDetails {
  typed = change.over(VideoDetails(db.video))
  db.video = Video { title: typed.title, frame_rate: typed.frame_rate }
  typed
}
