// What the forms for a bus's order and the patrol's have in common.
import widgets/dialog
import ../rules/orders { Order, Refusal }
import ../session

// Whether a form is open. Each form keeps its own, at the top of its file, since its view is gone
// by dawn.
pub helper opening() {
  pub var is_open = false

  // The clock stops, so that the times don't change while they're being read.
  pub fn open() {
    session.pause()
    @is_open = true
  }

  pub fn close() { @is_open = false }

  pub fn give(order: Order) {
    session.give(order)
    close()
  }

  // Another tab can finish the night while the form is open here.
  task close_at_dawn {
    run while session.current.is_over()

    close()
  }
}

// What the order that's been chosen would come to.
pub type Answer<T> = possible(T) | refused(Refusal)

pub fn answer_of<T>(attempt: fn() -> T fails Refusal) -> Answer<T> {
  found = attempt() catch refusal { return :refused(refusal) }
  :possible(found)
}

// `children` has the choices, and `outcome` shows a possible answer. `actions` has any other
// buttons.
pub view OrderDialog<T: Copy + Owned>(
  form: opening,
  label: Str,
  answer: Answer<T>,
  children: view(),
  outcome: view(T),
  actions: view(),
  on.submit: T,
) {
  <dialog.Dialog class="order-form" aria-label={label} on.close={form.close()}>
    <form on.submit={if answer is :possible(found) { on.submit(found) }}>
      children()
      <div class="answer" role="status">
        match answer {
          :possible(found) => outcome(found)
          :refused(refusal) => <p class="refusal">{refusal.reason}</p>
        }
      </div>
      <footer>
        actions()
        <button type="button" on.click={form.close()}>"Cancel"</button>
        <button class="primary" disabled={answer is :refused(_)}>"Give the order"</button>
      </footer>
    </form>
  </dialog.Dialog>
}

// A form opens with the focus on what's chosen in the group that `takes_focus`.
pub view Choice(
  group: Literal,
  title: Str,
  details: [Text],
  is_chosen: Bool,
  takes_focus: Bool = false,
  on.choose,
) {
  <label class="choice">
    <input
      type="radio"
      name={group}
      aria-label={title}
      checked={is_chosen}
      autofocus={is_chosen and takes_focus}
      on.change={on.choose()}
    />
    <span>
      <strong>{title}</strong>
      for i, detail in details key i { <small>{detail}</small> }
    </span>
  </label>
}
