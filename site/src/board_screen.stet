// The first screen, which shows every kettle.
import icons { Icon }
import locale
import ../../src/account
import ../../src/board
import ./for_you { ForYou }
import ./kettle_card { KettleCard }
import ./layout { Shell }
import ./ribbon { Legend }
import ./shift_sheet { ShiftSheet }

view BoardScreen() at "/" in Shell {
  live today = await Server.board.today()

  <main class="flow">
    if @today is some(board) {
      <header>
        <hgroup><h1>{board.title}</h1><p>{locale.date(board.day, :full)}</p></hgroup>
      </header>
      <ForYou board={board}/>
      for kettle in board.kettles { <KettleCard board={board} kettle={kettle}/> }
      if board.kettles.is_empty() {
        <NothingYet title="No kettles yet" next_step="Add a kettle"/>
      } else {
        <Legend/>
      }
      <ShiftSheet board={board}/>
    } else {
      <NothingYet title="No boil is planned yet" next_step="Plan the boil"/>
    }
  </main>
}

view NothingYet(title: Str, next_step: Str) {
  live is_organizer = Server.account.is_staff()

  <div class="empty">
    <Icon name={icons.cooking_pot}/>
    <h2>{title}</h2>
    <p>"The turns will show here as soon as there's a kettle to stir."</p>
    if @is_organizer == true { <a class="button primary" href="/organize">{next_step}</a> }
  </div>
}
