// The form that adds a kettle.
import widgets/toasts
import ../../src/kettles
import ./layout { Field }

pub view KettleForm() {
  <form
    class="card"
    on.submit={
      await Server.kettles.add(form)
      form.reset()
      toasts.show("The kettle's turns are open.", kind: :success)
    }
  >
    <h2>"Add a kettle"</h2>
    <Field label="Kettle's name" name="name" placeholder="Old Copper" required/>
    <div class="fields">
      <Field label="Stirring starts" name="starts" type="time" value="09:00" required/>
      <Field label="Hours of stirring" name="hours" type="number" value="6" required/>
      <label>
        "Each turn"
        <select name="turn_minutes" value="20">
          for minutes in [15, 20, 30] { <option value="{minutes}">"{minutes} minutes"</option> }
        </select>
      </label>
      <Field label="Fire tenders" name="fire_cap" type="number" value="2" required/>
      <Field label="Jar fillers" name="filling_cap" type="number" value="4" required/>
      <Field label="Minutes of filling" name="filling_minutes" type="number" value="60" required/>
    </div>
    <footer><button class="primary">"Add the kettle"</button></footer>
  </form>
}
