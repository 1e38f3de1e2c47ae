// The trade's name, and a card for each of its expiries.
import icons { Icon }
import ./drawing { Sketch }
import ./graph { Graph }
import ./move_table { MoveTable }
import ./slope_note { SlopeNote }
import ./slope_table { SlopeTable }
import ../desk/clock
import ../desk/pick
import ../desk/trades
import ../payoff/curve { Curve }
import ../words/cautions
import ../words/figures
import ../words/names
import ../words/readback

pub view Preview() {
  <div class="preview">
    if not trades.read.is_complete() {
      <p class="notice panel" role="status">
        "Line {trades.read.problems[0].place.line} can't be read yet. The figures wait for it, since one missing leg can change them all."
      </p>
    } else if trades.curves.is_empty() {
      <div class="blank panel">
        <h2>"Type a trade to see its payoff"</h2>
        <p>"For a start, try " <code>"buy 10 Mar 100c @ 4.20"</code> "."</p>
      </div>
    } else if trades.curves.size > 1 {
      <SeveralDates/>
    }
    for i, curve in trades.curves key i { <ExpiryCard curve={curve}/> }
  </div>
}

// A later date's card is out of sight, so its unlimited loss is stated up here too.
view SeveralDates() {
  <div class="notice panel">
    <h2>{names.across_dates(trades.curves)}</h2>
    <p>
      "These legs don't expire together, so each date has its own curve. They aren't added up, "
      "because what a later option is worth on an earlier date depends on more than the price."
    </p>
    <ul class="dates">
      for i, curve in trades.curves key i {
        <li>
          <b>"{figures.expiry(curve.expiry)}: "</b>
          {names.of_curve(curve).title}
          if readback.unlimited_loss(curve) is not none { ", " <strong>"unlimited loss"</strong> }
        </li>
      }
    </ul>
  </div>
}

view ExpiryCard(curve: Curve) {
  live name = names.of_curve(curve)

  if trades.read.is_complete() {
    <article class="expiry-card panel">
      <header>
        <h2>{@name.title}</h2>
        if trades.read.ticker is some(ticker) { <span class="badge ticker">{ticker}</span> }
        <span class="badge">
          <Icon name={icons.calendar}/>
          {figures.expiry(curve.expiry)}
        </span>
      </header>
      <p class="outcome">"{@name.idea} {readback.outcome(curve)}"</p>
      <KeyFigures curve={curve}/>
      <LossWarning curve={curve}/>
      for caution in cautions.about(curve, trades.read, clock.today) {
        <p class="caution">{caution}</p>
      }
      <Graph
        curve={curve}
        rival={trades.rival_of(curve)}
        spot={trades.read.spot}
        fit={trades.fit}
        rival_name="Trade {trades.shown.other().letter}"
        picked={pick.stretch_of(curve)}
        on.pick={pick.toggle(curve, value)}
      />
      <SlopeNote curve={curve}/>
      <SlopeTable curve={curve}/>
      if trades.read.spot is some(spot) {
        <MoveTable curve={curve} rival={trades.rival_of(curve)} spot={spot}/>
      }
    </article>
  } else {
    // The outline stays, so that the page doesn't flash while a line is half typed.
    <div class="sketch panel"><Sketch curve={curve} fit={trades.fit}/></div>
  }
}

view KeyFigures(curve: Curve) {
  <dl class="figures">
    for figure in readback.key_figures(curve, spot: trades.read.spot) {
      <div data-tone={figure.tone.name}>
        <dt class="caption">{figure.label}</dt>
        <dd class="value" class.long={figure.value.size > 12}><Words text={figure.value}/></dd>
        <dd class="note"><Words text={figure.note}/></dd>
        if figure.moves is some(moves) { <dd class="moves"><Words text={moves}/></dd> }
      </div>
    }
  </dl>
}

// A number that's split between two lines reads as a far smaller one, so each word stays whole.
view Words(text: Str) {
  for i, word in text.split(' ').list() key i {
    if i > 0 { " " }
    <span class="word" style.--length={word.char_count()}>{word}</span>
  }
}

view LossWarning(curve: Curve) {
  if readback.unlimited_loss(curve) is some(warning) {
    <p class="loss-warning" role="status">
      <Icon name={icons.triangle_alert}/>
      <span>
        <b>
          if trades.curves.size > 1 {
            "Taken alone, these legs have an unlimited loss."
          } else {
            "Unlimited loss."
          }
        </b>
        " {warning}"
      </span>
    </p>
  }
}
