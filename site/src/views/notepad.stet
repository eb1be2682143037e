// A ruled pad to type or paste in, with a margin that says how each line was understood.

// The margin is lined up by an unseen copy of each line, which wraps just as the field's own does.
pub view Notepad(
  label: Str,
  text: Str,
  placeholder: Str,
  on.input: Text,
  margin: view(Size),
  is_fixed: Bool = false,
) {
  <div class="notepad">
    <textarea
      aria-label={label}
      placeholder={placeholder}
      spellcheck="false"
      autocapitalize="off"
      readonly={is_fixed}
      value={text}
      on.input={on.input(value)}
    ></textarea>
    <ol aria-label="How each line was read">
      for number, line in text.split('\n').list() key number {
        <li>
          <span class="shadow" aria-hidden="true">{line}</span>
          <span class="margin">margin(number)</span>
        </li>
      }
    </ol>
  </div>
}
