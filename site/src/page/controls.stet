// Small pieces that the forms share.
import widgets/dialog

pub view Remark(problem: Text?, hint: Str = "") {
  if problem is some(message) {
    <small class="danger" role="alert">{message}</small>
  } else if not hint.is_empty() {
    <small>{hint}</small>
  }
}

// Saving a form that's out of date would erase the other tab's work.
pub view OutOfDate() {
  <p class="alert danger" role="alert">
    "Another tab has changed this since you opened it. Cancel, and open it again."
  </p>
}

// A dialog that asks first if Escape or a stray click would throw away what's been typed.
pub view FormDialog(title: Str, is_dirty: Bool, on.close, children: view()) {
  action close_if_sure() {
    skip if running

    if is_dirty
        and not await dialog.confirm(
          "Discard what you've typed?",
          accept: "Discard",
          decline: "Keep editing",
        ) {
      return
    }

    await on.close()
  }

  <dialog.Dialog class="form-dialog" aria-label={title} on.close={close_if_sure()}>
    <h2>{title}</h2>
    children()
  </dialog.Dialog>
}
