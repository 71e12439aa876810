type Step = go_to(Int) | zoom(u8) | resize_cut(u8)

test "the playhead stays in view, and the view within the cut" (steps: List<Step>) {
  var playhead = Playhead(), whole = Span { first: 1, last: 200 }
  for step in steps {
    match step {
      :go_to(frame) => playhead.go_to(frame, whole)
      :zoom(count) => playhead.zoom(count, whole)
      :resize_cut(more) => whole = Span { first: 1, last: 1 + Int(more) }
    }

    shown = playhead.shown(whole)
    expect shown.has(playhead.frame(whole)) and shown.is_within(whole)
  }
}
