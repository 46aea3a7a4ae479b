import ../rules/joint { Reading }
import ../rules/measures { plain_kilos, tie }

pub view PracticeScale(reading: Reading, on.use) {
  <div class="practice-scale">
    <p>"The practice scale"</p>
    <p class="display">"{plain_kilos(reading.grams)}{tie}kg"</p>
    <button type="button" on.click={on.use()}>"Copy the reading"</button>
  </div>
}
