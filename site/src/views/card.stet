// The frame of anything that the person is asked to decide. Its children are the answers.
pub view Card(icon: Str, title: Str, detail: Str, children: view()) {
  <li class="sheet decision">
    <span class="picture" aria-hidden="true">{icon}</span>
    <h3>{title}</h3>
    <p class="muted">{detail}</p>
    <div class="answers">children()</div>
  </li>
}

// Once a choice is made, the next one slides under the pointer. So the second half of a double
// click is ignored, or it would answer a question that hasn't been read.
pub view ChoiceButton(on.choose, children: view(), ...button) {
  <button on.click={if event.click_count <= 1 { on.choose() }} ...>
    children()
  </button>
}
