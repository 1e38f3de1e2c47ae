// The payoff diagram, to click, point at and zoom.
import browser
import extra/zoomable/buttons
import ./drawing { Drawing }
import ./probe { Probe }
import ../payoff/curve { Curve, Stretch }
import ../plot/frame { Frame }
import ../plot/labels
import ../plot/range { Range }
import ../words/slopes

const height = 320.0

pub view Graph(
  curve: Curve,
  rival: Curve?,
  rival_name: Str,
  fit: Range,
  picked: Stretch?,
  on.pick: Stretch,
) {
  var width = 700.0
  var zoomed: Range? = none
  var pointer_x: F64? = none
  live prices = @zoomed else fit
  live rival_points = rival.map(it => @prices.trace(it)) else []
  live frame = Frame(@prices, @prices.trace(curve) + @rival_points, @width, height)

  // An edit that moves the strikes could leave a zoomed graph with nothing on it.
  task fit_again {
    restart on fit

    @zoomed = none
  }

  fn zoom(factor: F64) {
    @zoomed = if factor > 1.0 {
      @prices.narrowed(picked)
    } else if factor > 0.0 {
      @prices.widened()
    } else {
      none
    }
  }

  fn measure(element: HTMLElement) {
    ResizeObserver(_ => @width = max(element.get_bounding_client_rect().width, 1.0))
      .observe(element)
  }

  <figure class="graph">
    <div
      class="plot"
      on.mount={measure(element)}
      on.pointermove={@pointer_x = event.x}
      on.pointerleave={@pointer_x = none}
    >
      <Bands frame={@frame} curve={curve} picked={picked} on.pick={on.pick(value)}/>
      <Drawing frame={@frame} curve={curve} rival={rival} picked={picked}/>
      if @pointer_x is some(x) {
        <Probe frame={@frame} curve={curve} price={@frame.price_near(x)}/>
      }
    </div>
    <figcaption>
      <span>"Price at expiry"</span>
      if rival is not none { <span class="legend">{rival_name}</span> }
      for note in labels.beyond(@frame, curve) {
        <span class="beyond" class.rightward={note.ends_with("→")}>{note}</span>
      }
      <div class="zoom">
        <buttons.Buttons
          can_zoom_in={@prices.can_narrow()}
          can_zoom_out={@prices.can_widen()}
          on.zoom={zoom(value)}
        />
      </div>
    </figcaption>
  </figure>
}

// Each stretch has a button as tall as the graph, which is easier to hit than a line.
view Bands(frame: Frame, curve: Curve, picked: Stretch?, on.pick: Stretch) {
  for stretch in curve.stretches key stretch.from {
    (left, right) = frame.ends(stretch) else continue
    <button
      class="band"
      aria-label="{slopes.prices(stretch)}: {slopes.rate(stretch.slope)}"
      aria-pressed={picked == some(stretch)}
      style.left="{left.x}px"
      style.width="{right.x - left.x}px"
      on.click={on.pick(stretch)}
    ></button>
  }
}
