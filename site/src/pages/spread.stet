// The book, open at one joint.
import ../rules/book { Entry }
import ./draft { Draft }
import ./recipe
import ./stage { StagePage }

pub view Spread(entry: Entry) {
  <header class="running-head"><h1>{entry.name}</h1></header>
  <div class="book">
    <Instructions key={entry.joint.weighings.size} entry={entry}/>
    <section class="leaf right"></section>
  </div>
}

// This starts afresh at each stage.
view Instructions(entry: Entry) {
  var typed = Draft { minutes: recipe.usual_minutes(entry.joint.stage() else :weigh) }

  <section class="leaf left">
    if entry.joint.stage() is some(current) {
      <StagePage entry={entry} stage={current} typed={edit @typed}/>
    }
  </section>
}
