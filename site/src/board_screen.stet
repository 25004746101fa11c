// The first screen, which shows every kettle.
import locale
import ../../src/account
import ../../src/boils
import ./layout { Shell }

view BoardScreen() at "/" in Shell {
  live boil = await Server.boils.current()
  live is_organizer = await Server.account.is_staff()

  <main class="flow">
    if @boil is some(boil) {
      <header><hgroup><h1>{boil.title}</h1><p>{locale.date(boil.day, :full)}</p></hgroup></header>
    } else {
      <h1>"No boil is planned yet"</h1>
      if @is_organizer {
        <p><a class="button primary" href="/organize">"Plan the boil"</a></p>
      }
    }
  </main>
}
