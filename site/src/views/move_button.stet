// A button for a move that can't be taken back. Each step of a round is drawn where the last one
// was, so the second half of a double click would otherwise make the next move too.
pub view MoveButton(on.press, children: view(), ...button) {
  <button type="button" ... on.click={if event.click_count <= 1 { on.press() }}>
    children()
  </button>
}
