// A box for text that belongs to the sheet. What's typed is kept at Enter, or when the box is left.

pub view KeptInput(kept: Str, on.keep: Text, ...input) {
  // The typing that isn't kept yet. The browser's `change` can't stand in for this, since it goes
  // by what the box held when it was picked, which may have been replaced since.
  var typing: Text? = none

  fn keep() {
    if @typing.take() is some(text) { on.keep(text) }
  }

  <input
    value={@typing else kept}
    on.input={@typing = value}
    on.keydown.enter={keep()}
    on.blur={keep()}
    on.change={keep()}
    ...
  />
}
