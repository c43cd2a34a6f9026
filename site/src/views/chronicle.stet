// What each keeper left behind.
import icons { Icon }
import ../game
import ../rules/legacy { Legacy, laurels_per_keeper }
import ./barrel { Barrel }
import ./cameo { Cameo }
import ./chart { Chart }
import ./outlook
import ./words

pub view Chronicle() {
  live house = game.house

  <div class="stack chronicle">
    if @house.legacies.is_empty() {
      <p class="muted">
        "A keeper's portrait is hung here after twenty years, beside the cellar that they left."
      </p>
    } else {
      <Chart lines={[outlook.past_line(@house, @house.entries.size)]} aims={[]} width={930}/>
    }
    for left in @house.legacies key left.keeper {
      <article>
        <Portrait left={left}/>
        <div><Deeds left={left}/><CasksLeft left={left}/></div>
      </article>
    }
  </div>
}

pub view Portrait(left: Legacy) {
  <div class="portrait">
    <Cameo keeper={left.keeper}/>
    <div>
      <h3>{left.name()}</h3>
      <p class="muted">"{left.keeper.first_year()}–{left.keeper.last_year()}"</p>
      <p class="wreath" role="img" aria-label={left.laurels().with_noun("laurel")}>
        for i in 0..laurels_per_keeper {
          <span class.earned={i < left.laurels()}><Icon name={icons.leaf}/></span>
        }
      </p>
    </div>
  </div>
}

pub view Deeds(left: Legacy) {
  <p class="deeds">
    "{left.keeper.title} found the oldest cask at {words.tenths(left.score_found)} points, "
    "sold {left.bottles.with_noun("bottle")}, and left it at {words.tenths(left.score_left())}, "
    "with the cellar {legacy.percent_full(left.stock.cellar)}% full and "
    if left.purse < 0 {
      "a debt of {words.lire(-left.purse)}."
    } else {
      "{words.lire(left.purse)} in the purse."
    }
    " {words.left_in_rack(left.racked)}"
    for wish in left.wishes { <em>" {wish.memory}"</em> }
  </p>
}

view CasksLeft(left: Legacy) {
  <div class="casks-left">
    for at, cask in left.stock.cellar.casks key at {
      <svg
        viewBox="-102 -112 204 218"
        width={F64(cask.liters).cbrt() * 14.0}
        role="img"
        aria-label={words.cask_name(cask)}
      >
        <Barrel cask={cask} now={left.stock.stars.size}/>
      </svg>
    }
  </div>
}
