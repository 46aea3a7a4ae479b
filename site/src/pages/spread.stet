// The book, open at one joint.
import ../rules/book { Entry }
import ../rules/measures { money_text }

pub view Spread(entry: Entry) {
  <div class="book">
    <section class="leaf left">
      <h1 class="chapter">{entry.name}</h1>
      <p class="lede">"Bought for {money_text(entry.joint.paid)}"</p>
    </section>
    <section class="leaf right"></section>
  </div>
}
