// A button that does nothing while there's an obstacle. A press then shows the obstacles beside it,
// until they've gone.

pub view WaryButton(
  message_id: HtmlName,
  obstacles: List<Text>,
  on.press,
  children: view(),
  ...button,
) {
  var is_objecting = false

  task drop_objection {
    run while obstacles.is_empty()

    @is_objecting = false
  }

  fn press() {
    if obstacles.is_empty() { return on.press() }
    @is_objecting = true
    Window.scroll_into_view(message_id)
  }

  <button on.click={press()} ...>children()</button>
  if @is_objecting {
    <div id={message_id}>
      for obstacle in obstacles { <p class="danger" role="alert">{obstacle}</p> }
    </div>
  }
}
