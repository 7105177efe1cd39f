// A frame for zooming in on a tree, which follows the keyboard's focus from person to person.
import browser
import extra/zoomable { Zoom, Zoomable }

pub view Lens(children: view()) {
  var zoom = Zoom()

  // A press of the pointer gives the focus too, but mustn't move anyone out from under it.
  fn follow_focus() {
    if @zoom.scale == 1.0 { return }
    person = document.query_selector("svg :focus-visible") else return
    picture = person.closest("svg") else panic("it was found inside one")
    (part, whole) = (person.get_bounding_client_rect(), picture.get_bounding_client_rect())
    @zoom = Zoom(
      scale: @zoom.scale,
      x: (part.x + part.width / 2.0 - whole.x) / whole.width,
      y: (part.y + part.height / 2.0 - whole.y) / whole.height,
    )
  }

  <Zoomable label="The tree" zoom={edit @zoom} fills={true} most={3.0} on.focusin={follow_focus()}>
    children()
  </Zoomable>
}
