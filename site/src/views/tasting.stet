// A bottle held up to the light: its score, and every harvest that is in it.
import ../rules/calendar
import ../rules/grading { Tasting, Tenths }
import ../rules/vinegar { Harvest, Ml, Vinegar }
import ../rules/woods { Wood }
import ./band { Band }
import ./bottle { Bottle }
import ./layers { Layer }
import ./seal { SealTag }
import ./words

// `now` is the harvest of the year in which it was tasted.
pub view TastingNotes(contents: Vinegar, tasting: Tasting, now: Harvest) {
  <div class="notes">
    <svg class="held-up" viewBox="-32 -146 64 148" role="img" aria-label="A layer for each harvest">
      <Bottle contents={contents} now={now} seal={tasting.seal()}/>
    </svg>
    <div class="marks">
      <p class="verdict"><b>{words.tenths(tasting.score())}</b><SealTag seal={tasting.seal()}/></p>
      <p><em>{impression(contents, tasting)}</em></p>
      <Mark points={tasting.age_points} most={grading.most_age_points} label="Age">
        "{words.tenths(tasting.age)} years on average"
      </Mark>
      <Mark points={tasting.grape_points} most={grading.most_grape_points} label="Grapes">
        "{words.tenths(tasting.stars)} stars on average"
      </Mark>
      <Mark points={tasting.wood_points} most={grading.most_wood_points} label="Wood">
        {years_in_woods(contents)}
      </Mark>
    </div>
    <Mixture parts={layers.layers_of(contents, now)} whole={contents.volume()} now={now}/>
  </div>
}

view Mark(points: Tenths, most: Tenths, label: Str, children: view()) {
  <div class="mark">
    <b>{label}</b>
    <span class="points">"{words.tenths(points)} of {most / 10}"</span>
    <span class="track"><span style.width="{points * 100 / most}%"></span></span>
    <small>children()</small>
  </div>
}

view Mixture(parts: List<Layer>, whole: Ml, now: Harvest) {
  oldest = parts.first()?.harvest else return
  largest = F64(parts.map(part => part.ml).max() else 1)

  <div class="mixture">
    <p><b>"{parts.size.with_noun("harvest")}"</b>" in {words.ml(whole)}"</p>
    <svg viewBox="{oldest} 0 {now - oldest} 100" preserveAspectRatio="none" aria-hidden="true">
      for part in parts {
        height = F64(part.ml) * 100.0 / largest
        <Band
          color={part.color}
          harvest={part.harvest}
          x={part.harvest}
          y={100.0 - height}
          width="0.85"
          height={height}
        />
      }
    </svg>
    <p class="span">
      <span>"{calendar.year_of(oldest)}"</span><span>"{calendar.year_of(now) - 1}"</span>
    </p>
  </div>
  <ul class="shares" aria-label="Each harvest's share">
    for part in parts {
      <li>
        "{calendar.year_of(part.harvest)} "<b>{words.share(part.ml, whole)}</b>" "
        <small class="muted">{words.ml(part.ml)}</small>
      </li>
    }
  </ul>
}

fn years_in_woods(contents: Vinegar) -> Text {
  woods = Wood.all.filter(wood => grading.years_in(contents, wood) > 0)
  "Years in "
    + woods.map(wood => "{wood.name} {words.tenths(grading.years_in(contents, wood))}").join(", ")
}

fn impression(contents: Vinegar, tasting: Tasting) -> Text {
  noticed =
    Wood.all.filter(wood => grading.points_from(contents, wood) * 2 >= grading.most_points_per_wood)
  if noticed.is_empty() { return "{body_at(tasting.age)}." }
  "{body_at(tasting.age)}, with {words.listed(noticed.map(wood => "{wood.taste}"))}."
}

table body_at(age: Tenths) -> Str {
  0..=69    => "Thin and sharp"
  70..=129  => "Bright and tart"
  130..=199 => "Round and mellow"
  200..=299 => "Dark and syrupy"
  else      => "Black, slow and sweet"
}
