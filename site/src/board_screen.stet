// The first screen, which shows every kettle.
import locale
import ../../src/account
import ../../src/board
import ./layout { Shell }

view BoardScreen() at "/" in Shell {
  live boil = await Server.board.today()
  live is_organizer = await Server.account.is_staff()

  <main class="flow">
    if @boil is some(boil) {
      <header><hgroup><h1>{boil.title}</h1><p>{locale.date(boil.day, :full)}</p></hgroup></header>
      for kettle in boil.kettles { <h2><a href="/kettles/{kettle.id}">{kettle.name}</a></h2> }
    } else {
      <h1>"No boil is planned yet"</h1>
      if @is_organizer {
        <p><a class="button primary" href="/organize">"Plan the boil"</a></p>
      }
    }
  </main>
}
