// Everyone's time, and their share of the jars.
import locale
import ../../src/boils
import ../../src/jars { Sheet }
import ./corrections { Corrections }
import ./counting { Counting }
import ./jar { Jar }
import ./layout { Shell }
import ./shares_table { SharesTable, time_text }

view JarsScreen(boil: Text? = none) at "/jars" in Shell {
  live found = await Server.jars.sheet(boil)
  live earlier = await Server.boils.earlier()

  <title>"Jars"</title>
  <main class="flow">
    if @found is some(sheet) {
      <header><hgroup><h1>"Jars"</h1><p>{sheet.title}</p></hgroup></header>
      <MyShare sheet={sheet}/>
      <div class="columns">
        if sheet.may_change { <Counting sheet={sheet}/> }
        <Shares sheet={sheet}/>
      </div>
      if sheet.may_change and not sheet.is_final { <Corrections absences={sheet.absences}/> }
    } else {
      <h1>"Jars"</h1>
      <p class="empty">"No boil is planned yet."</p>
    }
    if not @earlier.is_empty() {
      <section>
        <h2>"Earlier boils"</h2>
        <ul class="list">
          for past in @earlier {
            <li>
              <div>
                <a href="/jars?boil={past.id}">{past.title}</a>
                <small>{locale.date(past.day, :long)}</small>
              </div>
            </li>
          }
        </ul>
      </section>
    }
  </main>
}

view Shares(sheet: Sheet) {
  <section class="wide stack">
    <h2>
      if sheet.is_final { "The shares" } else { "So far" }
    </h2>
    <SharesTable lines={sheet.lines} has_jars={sheet.jars_filled > 0}/>
    <p class="muted">
      "Time counts from taking a paddle until handing it on, or from checking in until the shift ends. Jars go by time worked, and any that are left over go to those who were nearest to another."
    </p>
  </section>
}

const most_jars_drawn = 60

view MyShare(sheet: Sheet) {
  live mine = sheet.lines.first_where(line => line.is_me)
  live my_time = time_text(@mine?.minutes else 0)
  live my_jars = (@mine?.jars else 0).with_noun("jar", "jars")

  <div class="card kettle">
    if @mine is not none {
      <div class="outlook" class.calm={sheet.is_final}>
        <p>
          if sheet.is_final {
            <span class="lead">"For your {@my_time}, you take home"</span>
            <strong class="headline">{@my_jars}</strong>
          } else {
            <span class="lead">"You've worked"</span>
            <strong class="headline">{@my_time}</strong>
          }
        </p>
        if sheet.is_final and @mine is some(line) and line.jars <= most_jars_drawn {
          <div class="shelf">
            for i in 0..line.jars key i { <Jar/> }
          </div>
        }
      </div>
    }
    <dl class="stats">
      <div><dt>"Jars filled"</dt><dd>"{sheet.jars_filled}"</dd></div>
      <div><dt>"Helpers"</dt><dd>"{sheet.lines.size}"</dd></div>
      <div>
        <dt>"Time, all told"</dt><dd>{time_text(sheet.lines.sum(line => line.minutes))}</dd>
      </div>
    </dl>
  </div>
}
