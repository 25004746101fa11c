// Where an organizer plans the boil.
import locale
import widgets/dialog
import ../../src/boils { KettleSummary }
import ../../src/kettles
import ./kettle_form { KettleForm }
import ./layout { Field, Shell }

view OrganizeScreen() at "/organize" in Shell {
  live boil = await Server.boils.current()

  <title>"Organize"</title>
  <main class="flow">
    <header><h1>"Organize"</h1><a class="button" href="/people">"People"</a></header>
    if @boil is some(boil) {
      <h2>{boil.title}</h2>
      <ul class="list kettles">
        for kettle in boil.kettles { <KettleRow kettle={kettle}/> }
      </ul>
      <KettleForm/>
    } else {
      <PlanForm/>
    }
  </main>
}

view KettleRow(kettle: KettleSummary) {
  <li>
    <div><a href="/kettles/{kettle.id}">{kettle.name}</a><small>{kettle.hours}</small></div>
    if kettle.may_remove {
      <button
        aria-label="Remove {kettle.name}"
        on.click={
          detail = "Anyone who has a place there will be told."
          if await dialog.confirm(
            "Remove {kettle.name}?",
            detail: detail,
            accept: "Remove",
            is_destructive: true,
          ) {
            await Server.kettles.remove(kettle.id)
          }
        }
      >
        "Remove"
      </button>
    }
  </li>
}

view PlanForm() {
  <form class="card" on.submit={await Server.boils.plan(locale.zone_name() else "UTC", form)}>
    <h2>"Plan a boil"</h2>
    <Field label="What it's called" name="title" placeholder="Harvest boil on the green" required/>
    <Field label="Day" name="day" type="date" required/>
    <footer><button class="primary">"Plan it"</button></footer>
  </form>
}
