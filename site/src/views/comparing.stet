// A second pad, and whether its trade has the same payoff as the first.
import icons { Icon }
import widgets/tabs
import ./pad { Pad }
import ./preview { Preview }
import ../desk
import ../desk/pads
import ../desk/trades
import ../notes { Trade }
import ../words/cautions
import ../words/figures
import ../words/verdict { Finding }

pub view SecondTrade() {
  fn start() {
    desk.set_comparing(true)
    Window.focus("second")
  }

  if pads.notes.is_comparing {
    <Pad which={:second}/>
    <div aria-live="polite"><Result/></div>
  } else {
    <button id="compare" on.click={start()}>
      <Icon name={icons.equal}/>"Check against another trade"
    </button>
  }
}

view Result() {
  live first = trades.reading_of(:first)
  live second = trades.reading_of(:second)

  if not (@first.is_complete() and @second.is_complete()) {
    <p class="waiting">"The trades will be compared once every line can be read."</p>
  } else if @first.orders.is_empty() or @second.orders.is_empty() {
    <p class="waiting">"Write a trade in each pad, to see if they have the same payoff."</p>
  } else {
    <Verdict finding={verdict.between(@first, @second)}/>
    for which in Trade.all {
      if cautions.about_verdict(trades.reading_of(which), which.letter) is some(caution) {
        <p class="caution">{caution}</p>
      }
    }
  }
}

view Verdict(finding: Finding) {
  <section class="verdict" data-likeness={finding.likeness.name}>
    <h2>
      match finding.likeness {
        :same => <Icon name={icons.equal}/>
        :same_shape => <Icon name={icons.move_vertical}/>
        :different | :different_tickers => <Icon name={icons.equal_not}/>
        :not_compared => <Icon name={icons.calendar}/>
      }
      {finding.likeness.title}
    </h2>
    if finding.reason is some(reason) { <p>{reason}</p> }
    for i, date in finding.dates key i {
      losses = verdict.unlimited_losses(date)
      if finding.reason is not none and losses is none { continue }
      <p>
        if finding.dates.size > 1 { <b>"{figures.expiry(date.first.expiry)}: "</b> }
        if finding.reason is none { {verdict.detail(date)} }
        if losses is some(warning) { <strong>" {warning}"</strong> }
      </p>
    }
  </section>
}

// While two trades are compared, tabs choose which one is spelled out.
pub view Previews() {
  if pads.notes.is_comparing {
    <div class="previews">
      <tabs.Tabs
        id="trades"
        aria-label="Trade to show"
        items={Trade.all}
        selected={trades.shown}
        on.select={trades.show(value)}
      >
        view label(which) { "Show {which.letter}" }
      </tabs.Tabs>
      <tabs.Panel id="trades"><Preview/></tabs.Panel>
    </div>
  } else {
    <Preview/>
  }
}
