// The form in which a withdrawal's amount is corrected.
import locale
import widgets/toasts
import ../../share/amounts { Mg, Reading }
import ../../src/log { Line }
import ../../src/withdrawals
import ./form_parts { FormButtons, FormDialog, UnitField }
import ./words { mg }

pub fn present_amount(withdrawal: Line) -> Mg { withdrawal.corrected_to else -withdrawal.change }

pub view CorrectionDialog(line: Line, on.close) {
  // This is fixed when the form opens. If it followed the log, the form could replace a correction
  // that someone else has made meanwhile.
  var times_corrected = line.times_corrected

  fn save(amount: Reading) {
    await Server.withdrawals.correct(line.id, @times_corrected, amount)
    toasts.show("Corrected to {mg(amount)} of {line.material}.", kind: :success)
    await on.close()
  }

  <FormDialog title="Correct a withdrawal of {line.material}" on.close={on.close()}>
    <form on.submit={await save(form)}>
      <p class="two-lines">
        <strong>"{mg(present_amount(line))} from bottle {line.bottle}"</strong>
        <small>"Lot {line.lot} · Taken by {line.person} on {locale.date_time(line.at)}"</small>
      </p>
      <UnitField
        label="Right amount"
        name="amount"
        hint="All that was taken, and not the difference."
        required
        autofocus
      />
      <FormButtons submit="Save correction" on.cancel={on.close()}/>
    </form>
  </FormDialog>
}
