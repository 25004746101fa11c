// Where an organizer counts each kettle's jars, and shares them out.
import calls
import editing { Draft }
import widgets/dialog
import ../../src/jars { Batch, Sheet }

pub view Counting(sheet: Sheet) {
  live decision = calls.deciding_on(sheet.jars_filled)

  fn share_out() {
    question = "Share out {sheet.jars_filled.with_noun("jar", "jars")}?"
    uncounted = sheet.absences.size.with_noun("shift", "shifts")
    warning = if sheet.absences.is_empty() {
      ""
    } else {
      " It leaves out {uncounted} that nobody checked in for."
    }

    if await dialog.confirm(
      question,
      detail: "This stops everyone's time, and closes the roster.{warning}",
      accept: "Share them out",
    ) {
      await Server.jars.share_out(@decision.seen)
    }
  }

  fn reopen() {
    detail = "The shares may change, so do this before anyone goes home with theirs."
    if await dialog.confirm("Reopen the boil?", detail: detail, accept: "Reopen it") {
      await Server.jars.reopen(sheet.boil_id)
    }
  }

  if sheet.is_final {
    <section class="stack">
      <h2>"Shared out"</h2>
      <p>"The roster is closed, and these shares are final."</p>
      <p><button on.click={await reopen()}>"Reopen to correct something"</button></p>
    </section>
    return
  }
  <section class="stack">
    <h2>"Count the jars"</h2>
    for batch in sheet.batches { <BatchForm batch={batch}/> }
    if sheet.obstacle is some(reason) {
      if sheet.batches.all(batch => batch.is_off) { <p class="muted">{reason}</p> }
    } else {
      <p><button class="primary big" on.click={await share_out()}>"Share out the jars"</button></p>
    }
  </section>
}

view BatchForm(batch: Batch) {
  var draft = Draft.of(batch.jars)

  if not batch.is_off {
    <p><strong>{batch.name}</strong>" is still to come off the fire."</p>
    return
  }
  <form
    class="row inline-form"
    edits={edit @draft}
    key={batch.kettle_id}
    on.submit={await Server.jars.count(batch.kettle_id, form)}
  >
    <div>
      <label>"Jars from {batch.name}" <input inputmode="numeric" value={edit @draft}/></label>
    </div>
    <button aria-label="Save {batch.name}'s count">"Save"</button>
  </form>
}
