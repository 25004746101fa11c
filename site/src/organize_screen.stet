// Where an organizer plans the boil.
import locale
import router
import widgets/dialog
import ../../src/boils { KettleSummary, Summary }
import ../../src/kettles
import ../../src/sample
import ./kettle_form { KettleForm }
import ./layout { Field, Shell }

view OrganizeScreen() at "/organize" in Shell {
  live boil = await Server.boils.to_organize()

  <title>"Organize"</title>
  <main class="flow">
    <header><h1>"Organize"</h1><a class="button" href="/people">"People"</a></header>
    if @boil is some(boil) and not boil.is_shared_out {
      <div class="columns"><BoilUnderWay boil={boil}/><KettleForm/></div>
    } else {
      <div class="columns"><PlanForm/><SampleOffer/></div>
    }
  </main>
}

view BoilUnderWay(boil: Summary) {
  fn delete() {
    detail = "Its kettles, places and everyone's time go with it. This can't be undone."
    id = copy boil.id
    if await dialog.confirm(
      "Delete {boil.title}?",
      detail: detail,
      accept: "Delete it",
      is_destructive: true,
    ) {
      await Server.boils.delete(id)
    }
  }

  <section class="stack">
    <hgroup><h2>{boil.title}</h2><p>{locale.date(boil.day, :full)}</p></hgroup>
    if boil.kettles.is_empty() {
      <p class="empty">"Add the first kettle, and its turns will open."</p>
    }
    <ul class="list kettles">
      for kettle in boil.kettles { <KettleRow kettle={kettle}/> }
    </ul>
    <p class="muted">
      "Send volunteers this site's address. They make their own accounts, and pick their own turns."
    </p>
    <p><button class="link danger" on.click={await delete()}>"Delete this boil"</button></p>
  </section>
}

view KettleRow(kettle: KettleSummary) {
  <li>
    <div>
      <a href="/kettles/{kettle.id}">{kettle.name}</a>
      if kettle.hours is some(hours) { <small>{hours}</small> }
    </div>
    if kettle.may_remove {
      <button
        aria-label="Remove {kettle.name}"
        on.click={
          detail = "Anyone who has a place there will be told."
          if await dialog.confirm(
            "Remove {kettle.name}?",
            detail: detail,
            accept: "Remove",
            is_destructive: true,
          ) {
            await Server.kettles.remove(kettle.id)
          }
        }
      >
        "Remove"
      </button>
    }
  </li>
}

view PlanForm() {
  <form class="card" on.submit={await Server.boils.plan(locale.zone_name() else "UTC", form)}>
    <h2>"Plan a boil"</h2>
    <Field label="What it's called" name="title" placeholder="Harvest boil on the green" required/>
    <Field label="Day" name="day" type="date" required/>
    <footer><button class="primary">"Plan it"</button></footer>
  </form>
}

view SampleOffer() {
  <section class="stack">
    <h2>"Or have a practice"</h2>
    <p>
      "The sample has two kettles on the go and a made-up crew. When you've seen enough, take them off the fire and delete it."
    </p>
    <p>
      <button
        on.click={
          await Server.sample.load(locale.zone_name() else "UTC")
          router.push("/")
        }
      >
        "Load a sample boil"
      </button>
    </p>
  </section>
}
