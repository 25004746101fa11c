// Where an organizer puts right the time that the buttons missed.
import widgets/toasts
import ../../src/helpers
import ../../src/jars { Absence }
import ./layout { Field }

pub view Corrections(absences: List<Absence>) {
  live everyone = Server.helpers.everyone()

  <section class="stack">
    <h2>"Put the time right"</h2>
    if not absences.is_empty() {
      <p>"These people didn't check in, so their shifts aren't counted."</p>
      <ul class="list absences">
        for absence in absences key (absence.person, absence.shift) {
          <AbsenceRow absence={absence}/>
        }
      </ul>
    }
    <form
      class="card"
      on.submit={
        await Server.jars.correct(form)
        form.reset()
        toasts.show("The time has been corrected.", kind: :success)
      }
    >
      <p>
        "For a handover that nobody confirmed, or for work such as peeling. Everyone can see a correction. To take time away, put a minus sign first."
      </p>
      <div class="fields">
        <label>
          "Whose time"
          <select name="person" required>
            <option value="">"Choose"</option>
            for candidate in @everyone else [] {
              <option value={candidate.id}>{candidate.name}</option>
            }
          </select>
        </label>
        <Field label="Minutes to add" name="minutes" type="number" required/>
      </div>
      <footer><button>"Correct the time"</button></footer>
    </form>
  </section>
}

view AbsenceRow(absence: Absence) {
  <li>
    <div>{absence.name}<small>{absence.what}</small></div>
    <button
      aria-label="Count it: {absence.name}, {absence.what}"
      on.click={await Server.jars.vouch(absence.person, absence.shift)}
    >
      "Count it"
    </button>
  </li>
}
