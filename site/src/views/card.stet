// The frame of anything that the person is asked to decide. Its children are the answers.
pub view Card(icon: Str, title: Str, detail: Str, children: view()) {
  <li class="sheet decision">
    <span class="picture" aria-hidden="true">{icon}</span>
    <h3>{title}</h3>
    <p class="muted">{detail}</p>
    <div class="answers">children()</div>
  </li>
}
