// What an exception does to the gaps: a verdict, and then each gap's figures.
import ../../share/earlier { EarlierRange }
import ../../share/effect { Effect, least_spare }
import ../../share/sizes { micrometers }
import ./gauge { Gauge, Legend, SpareBadge }
import ./labels { ExceptionLinks }

// Here and below, `earlier` has the earlier drawings whose numbers are in the effects.
pub view Verdict(effects: List<Effect>, earlier: List<EarlierRange>) {
  match least_spare(effects) {
    none => <div class="alert warning verdict">
      <strong>"Nothing to check it against"</strong>
      <p>"This part isn't in any gap's chain. Ask an engineer whether it should be."</p>
    </div>
    some(spare) if spare >= 0 => <div class="alert success verdict">
      <strong>"It fits"</strong>
      <p>"The tightest gap would have {micrometers(spare)} to spare."</p>
    </div>
    some(_) => <Misfit failing={effects.filter(it => not it.fits())} earlier={earlier}/>
  }
}

view Misfit(failing: List<Effect>, earlier: List<EarlierRange>) {
  live others = Set.of(failing.flat_map(it => copy it.others)).into_list().sorted()
  live counted = earlier.filter(range => failing.any(gap => gap.earlier.has(range.number)))

  <div class="alert danger verdict">
    <strong>"It doesn't fit"</strong>
    for gap in failing { <p>"“{gap.gap_name}” {gap.limits.breach(gap.with_it)}."</p> }
    if failing.all(it => it.fits_alone) {
      <p>
        "It's safe alone, but not with what's already open: "
        <ExceptionLinks numbers={@others} earlier={@counted}/> "."
      </p>
    } else {
      <p>"It wouldn't fit even with no other exception or earlier drawing open."</p>
    }
  </div>
}

// `numbers` are the waiting requests that would no longer fit.
pub view ShutOutWarning(numbers: List<Int>, is_for_several: Bool = false) {
  if not numbers.is_empty() {
    <div class="alert warning">
      <p>
        "Granting {if is_for_several { "these" } else { "this" }} would leave no room for "
        <ExceptionLinks numbers={numbers}/> "."
      </p>
    </div>
  }
}

pub view EffectList(effects: List<Effect>, earlier: List<EarlierRange>) {
  if not effects.is_empty() { <Legend has_exception={true}/> }
  for gap in effects {
    <EffectCard gap={gap} earlier={earlier.filter(range => gap.earlier.has(range.number))}/>
  }
}

view EffectCard(gap: Effect, earlier: List<EarlierRange>) {
  <article class="card stack effect" class.fails={not gap.fits()}>
    <div class="row spread">
      <h3><a href="/gaps/{gap.gap_id}">{gap.gap_name}</a></h3>
      <SpareBadge spare={gap.spare()}/>
    </div>
    <Gauge limits={gap.limits} drawn={gap.drawn} open={gap.without} with_it={gap.with_it}/>
    <dl class="figures">
      <div><dt>"Allowed"</dt><dd>{gap.limits.text()}</dd></div>
      <div><dt>"Worst case without it"</dt><dd>{gap.without.text()}</dd></div>
      <div class="main"><dt>"Worst case with it"</dt><dd>{gap.with_it.text()}</dd></div>
      if not gap.others.is_empty() or not earlier.is_empty() {
        <div>
          <dt>"Also counted"</dt>
          <dd><ExceptionLinks numbers={gap.others} earlier={earlier}/></dd>
        </div>
      }
    </dl>
  </article>
}
