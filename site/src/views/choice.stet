// A radio button that is drawn as a card. Put them in a fieldset of the class `choices`.
pub view Choice(group: Literal, value: Str, is_chosen: Bool, on.choose, children: view()) {
  <label class="choice">
    <input type="radio" name={group} value={value} checked={is_chosen} on.change={on.choose()}/>
    <span class="face">children()</span>
  </label>
}
