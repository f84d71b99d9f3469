// A button that would replace the finished night, and so asks first.
import widgets/dialog

pub view AskingButton(question: Str, accept: Str, on.confirm, children: view(), ...button) {
  var is_asking = false

  // Unlike an action, a task ends with the review, so the question can't outlast it and replace a
  // drill that another tab has begun.
  task ask {
    run while @is_asking

    is_sure = await dialog.confirm(
      question,
      detail: "This replaces the finished night, and its review is lost.",
      accept: accept,
      is_destructive: true,
    )
    if is_sure { await on.confirm() }
    @is_asking = false
  }

  <button on.click={@is_asking = true} ...>children()</button>
}
