// The strip below the field, which is laid out like the title block of a surveyor's drawing.
import icons { Icon }
import ./detail { Detail }
import ./parish
import ./rules/census { Census }

pub view TitleBlock() {
  <div class="title-block">
    <Legend/>
    <Controls/>
    <Detail/>
  </div>
}

view Legend() {
  live count = Census.of(parish.world.village)

  <section class="legend">
    <h1>"The Backward " <span class="mirrored">"Furrow"</span></h1>
    <p>"The nouns sprout. Those from mirrored furrows live their lives in reverse."</p>
    <ul aria-label="Census">
      <li class="forward"><b>{@count.forward}</b>" living forward"</li>
      <li class="backward"><b>{@count.backward}</b>" living backward"</li>
      <li class="shrouded"><b>{@count.shrouded}</b>" shrouded in all"</li>
      <li class="lain"><b>{2 * @count.pairs_lain}</b>" twins lain down"</li>
    </ul>
  </section>
}

view Controls() {
  var sentence = ""

  fn hand_over(is_mirrored: Bool) {
    if parish.dictate(@sentence, is_mirrored) { @sentence = "" }
  }

  <section class="controls" aria-label="Controls">
    <form on.submit={hand_over(is_mirrored: false)}>
      <input
        aria-label="A sentence for the ox"
        placeholder="Nine geese chase the parson…"
        autocomplete="off"
        value={edit @sentence}
      />
      <button class="primary">"Plough it"</button>
      <button type="button" class="backward" on.click={hand_over(is_mirrored: true)}>
        "Mirror it"
      </button>
    </form>
    <div class="row">
      <button on.click={parish.drop_stone_ahead()}>
        <Icon name={icons.hexagon}/>"Drop a stone"
      </button>
      <button on.click={parish.toggle_pause()}>
        if parish.is_paused {
          <Icon name={icons.play}/>"Go on"
        } else {
          <Icon name={icons.pause}/>"Pause"
        }
      </button>
      <button aria-pressed={parish.is_hurried} on.click={parish.toggle_hurry()}>
        <Icon name={icons.fast_forward}/>"Hurry"
      </button>
    </div>
    <p id="news" role="status">{parish.news}</p>
  </section>
}
