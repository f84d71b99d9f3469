// What the forms for a bus's order and the patrol's have in common.
import widgets/dialog

pub view OrderDialog(label: Str, children: view(), on.submit, on.close) {
  <dialog.Dialog class="order-form" aria-label={label} on.close={on.close()}>
    <form on.submit={on.submit()}>children()</form>
  </dialog.Dialog>
}

// A form opens with the focus on what's chosen in its first group.
pub view Choice(group: Literal, title: Str, details: [Text], is_chosen: Bool, on.choose) {
  <label class="choice">
    <input
      type="radio"
      name={group}
      aria-label={title}
      checked={is_chosen}
      autofocus={is_chosen and (group == "bus" or group == "gauge")}
      on.change={on.choose()}
    />
    <span>
      <strong>{title}</strong>
      for i, detail in details key i { <small>{detail}</small> }
    </span>
  </label>
}
