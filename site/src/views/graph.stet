// The payoff diagram, to click, point at and zoom.
import browser
import extra/zoomable/buttons
import ./drawing { Drawing }
import ./probe { Probe }
import ../payoff/curve { Curve, Stretch }
import ../payoff/spot { Spot }
import ../plot/frame { Frame }
import ../plot/labels
import ../plot/range { Range }
import ../words/slopes

const height = 320.0

pub view Graph(
  curve: Curve,
  rival: Curve?,
  rival_name: Str,
  spot: Spot?,
  fit: Range,
  picked: Stretch?,
  on.pick: Stretch,
) {
  var width = 700.0
  var zoomed: Range? = none
  var probe_x: F64? = none
  live prices = @zoomed else fit
  live rival_points = rival.map(it => @prices.trace(it)) else []
  live frame = Frame(@prices, @prices.trace(curve) + @rival_points, @width, height)

  // An edit that moves the strikes could leave a zoomed graph with nothing on it.
  task fit_again {
    restart on fit

    @zoomed = none
  }

  fn zoom(factor: F64) {
    @zoomed = if factor > 1.0 {
      @prices.narrowed(picked)
    } else if factor > 0.0 {
      @prices.widened()
    } else {
      none
    }
  }

  fn measure(element: HTMLElement) {
    ResizeObserver(_ => @width = max(element.get_bounding_client_rect().width, 1.0))
      .observe(element)
  }

  <figure class="graph">
    <div
      class="plot"
      class.has-spot={spot is not none}
      on.mount={measure(element)}
      on.pointermove={@probe_x = event.x}
      on.pointerleave={@probe_x = none}
    >
      <Bands
        frame={@frame}
        curve={curve}
        picked={picked}
        probe_x={edit @probe_x}
        on.pick={on.pick(value)}
      />
      <Drawing frame={@frame} curve={curve} rival={rival} spot={spot} picked={picked}/>
      if @probe_x is some(x) {
        <Probe frame={@frame} curve={curve} price={@frame.price_near(x)}/>
      }
    </div>
    <figcaption>
      <span>"Price at expiry"</span>
      <span class="keys">"← and → read off the profit"</span>
      if rival is not none { <span class="legend">{rival_name}</span> }
      for note in labels.beyond(@frame, curve) key note.text {
        <span class="beyond" class.rightward={note.is_rightward}>{note.text}</span>
      }
      <div class="zoom">
        <buttons.Buttons
          can_zoom_in={@prices.can_narrow()}
          can_zoom_out={@prices.can_widen()}
          on.zoom={zoom(value)}
        />
      </div>
    </figcaption>
  </figure>
}

// Each stretch has a button as tall as the graph, which is easier to hit than a line.
view Bands(frame: Frame, curve: Curve, picked: Stretch?, edit probe_x: F64?, on.pick: Stretch) {
  // The arrow keys move the probe as the pointer does, and start it in the middle of their band.
  fn step(steps: Int, middle: F64) {
    @probe_x = if @probe_x is some(x) { frame.stepped(x, steps) } else { middle }
  }

  for stretch in curve.stretches key stretch.from {
    (left, right) = frame.ends(stretch) else continue
    middle = (left.x + right.x) / 2.0
    <button
      class="band"
      aria-label="{slopes.prices(stretch)}: {slopes.rate(stretch.slope)}"
      aria-pressed={picked == some(stretch)}
      style.left="{left.x}px"
      style.width="{right.x - left.x}px"
      on.click={on.pick(stretch)}
      on.keydown.left.prevent={step(-1, middle)}
      on.keydown.right.prevent={step(1, middle)}
      on.blur={@probe_x = none}
    ></button>
  }
}
