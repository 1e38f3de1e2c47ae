// The lines, shading and labels of a payoff diagram.
import ../payoff/curve { Curve, Stretch }
import ../payoff/extremes
import ../payoff/spot { Spot }
import ../plot/frame { Frame, path }
import ../plot/labels
import ../plot/range { Range }
import ../words/readback

pub view Drawing(frame: Frame, curve: Curve, rival: Curve?, spot: Spot?, picked: Stretch?) {
  <svg height={frame.height} role="img" aria-label="Profit at expiry. {readback.outcome(curve)}">
    <Grid frame={frame}/>
    <Strikes frame={frame} curve={curve}/>
    <Areas frame={frame} curve={curve}/>
    if spot is some(price) { <SpotMark frame={frame} spot={price}/> }
    if picked is some(stretch) { <Highlight frame={frame} stretch={stretch}/> }
    <Payoff frame={frame} curve={curve}/>
    if rival is some(other) { <polyline class="rival" points={path(frame.line(other))}/> }
    <BreakEvens frame={frame} curve={curve}/>
    <Tail frame={frame} curve={curve}/>
  </svg>
}

// The shape alone, with no numbers.
pub view Sketch(curve: Curve, fit: Range) {
  live frame = Frame(fit, fit.trace(curve), 900.0, 400.0)

  <svg class="sketch" viewBox="0 0 900 400" aria-hidden="true">
    <line class="zero" x2="900" y1={@frame.y(0)} y2={@frame.y(0)}/>
    <polyline points={path(@frame.line(curve))}/>
  </svg>
}

view Highlight(frame: Frame, stretch: Stretch) {
  if frame.ends(stretch) is some((left, right)) {
    <polyline class="highlight" points={path([left, right])}/>
  }
}

view Grid(frame: Frame) {
  for i, profit in frame.profit_ticks() key i {
    y = frame.y(profit)
    <line class={if profit == 0 { "zero" } else { "rule" }} x2={frame.width} y1={y} y2={y}/>
    <text class="profit-tick" x="-8" y={y}>{labels.axis_profit(profit)}</text>
  }
  for i, label in labels.axis_prices(frame) key i {
    <text class="price-tick" x={label.x} y={frame.height + 14.0}>{label.text}</text>
  }
}

view Strikes(frame: Frame, curve: Curve) {
  for i, price in labels.corners(frame, curve) key i {
    <line class="strike-line" x1={frame.x(price)} x2={frame.x(price)} y2={frame.height}/>
  }
  for i, label in labels.strikes(frame, curve) key i {
    <text class="strike" x={label.x} y={if label.is_raised { -26 } else { -10 }}>
      {label.text}
    </text>
  }
}

// Its label has a row of its own, under the axis.
view SpotMark(frame: Frame, spot: Spot) {
  if labels.of_spot(frame, spot) is some(label) {
    <line class="spot-line" x1={frame.x(spot)} x2={frame.x(spot)} y2={frame.height + 4.0}/>
    <text class="spot" x={label.x} y={frame.height + 30.0}>{label.text}</text>
  }
}

view Areas(frame: Frame, curve: Curve) {
  live areas = frame.areas(frame.line(curve))

  <polygon class="gains" points={path(@areas.0)}/>
  <polygon class="losses" points={path(@areas.1)}/>
}

view Payoff(frame: Frame, curve: Curve) {
  live line = frame.line(curve)

  <polyline class="payoff" points={path(@line)}/>
  for i, corner in @line[1..@line.size - 1] key i {
    <circle class="corner" cx={corner.x} cy={corner.y} r="3.5"/>
  }
}

view BreakEvens(frame: Frame, curve: Curve) {
  live zero = frame.y(0)
  live label_y = @zero + if labels.are_break_evens_above(frame, curve) { -13.0 } else { 14.0 }

  for i, price in labels.crossings(frame, curve) key i {
    <circle class="crossing" cx={frame.exact_x(price)} cy={@zero} r="5"/>
  }
  for i, label in labels.break_evens(frame, curve) key i {
    <text class="break-even" x={label.x} y={@label_y}>{label.text}</text>
  }
}

// The frame leaves a margin above and below the line, and these words go there.
view Tail(frame: Frame, curve: Curve) {
  if extremes.worst(curve) is :unlimited {
    <text class="tail" data-tone="loss" x={frame.width - 6.0} y={frame.height - 16.0}>
      "Unlimited loss →"
    </text>
  } else if extremes.best(curve) is :unlimited {
    <text class="tail" data-tone="gain" x={frame.width - 6.0} y="16">"Unlimited profit →"</text>
  }
}
