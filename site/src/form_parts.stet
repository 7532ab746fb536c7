// What the forms share.
import widgets/dialog

pub view FormDialog(title: Str, on.close, children: view()) {
  // Once the session has ended the form can't be seen, so nobody can mean to close it. A browser
  // may still ask to, as for a phone's Back button.
  <dialog.AlertDialog
    class="form-dialog"
    aria-label={title}
    on.close={if not Server.session_ended { on.close() }}
  >
    <h2>{title}</h2>
    children()
  </dialog.AlertDialog>
}

// A field for a number, with its unit beside it.
pub view UnitField(label: Str, unit: Str = "mg", hint: Str = "", ...input) {
  <div>
    <label>
      {label}
      <span class="input">
        <input inputmode="decimal" autocomplete="off" aria-label={label} .../>
        <span>{unit}</span>
      </span>
      if not hint.is_empty() { <small>{hint}</small> }
    </label>
  </div>
}

// A form that `is_too_late` can never be saved, and is only there for what was typed in it.
pub view FormButtons(submit: Str, is_too_late: Bool = false, on.cancel) {
  <footer>
    <button type="button" on.click={on.cancel()}>
      if is_too_late { "Dismiss" } else { "Cancel" }
    </button>
    <button class="primary" disabled={is_too_late}>{submit}</button>
  </footer>
}
