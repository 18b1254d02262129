// A button that refuses a press while there's a reason to. It then shows the reasons beside it,
// until they've gone.

pub view WaryButton(
  message_id: HtmlName,
  reasons_to_refuse: List<Text>,
  on.press,
  children: view(),
  ...button,
) {
  var has_refused = false

  task forget_refusal {
    run while reasons_to_refuse.is_empty()

    @has_refused = false
  }

  fn press() {
    if reasons_to_refuse.is_empty() { return on.press() }
    @has_refused = true
    Window.scroll_into_view(message_id)
  }

  <button on.click={press()} ...>children()</button>
  if @has_refused {
    <div id={message_id}>
      for reason in reasons_to_refuse { <p class="danger" role="alert">{reason}</p> }
    </div>
  }
}
