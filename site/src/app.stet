import site
import widgets/toasts
import ./desk
import ./desk/pick
import ./views/comparing { Previews, SecondTrade }
import ./views/leg_list { LegList }
import ./views/pad { Pad }
import ./views/toolbar { Toolbar }

// The built page works in any folder of a site.
const config = site.Config { base: "./" }

view Page() {
  // The day may have changed since the last look at the clock, as when a laptop has just woken.
  // A pad that gets a year gets a new field, so a click has to place the caret first.
  <div
    class="page"
    on.keydown.escape={pick.clear()}
    on.beforeinput={desk.catch_up()}
    on.paste={desk.catch_up()}
    on.pointerup={desk.catch_up()}
  >
    <header class="masthead">
      <img src="icon.svg" alt="" width="34" height="34"/>
      <div class="name">
        <h1>"Option Payoff Notepad"</h1>
        <p class="wide-only">
          "Type the shorthand, and see exactly what it makes or loses at expiry."
        </p>
      </div>
      <Toolbar/>
    </header>
    <main>
      <div class="writing">
        <Pad which={:first}/><SecondTrade/><div class="spelling"><LegList/></div>
      </div>
      <Previews/>
    </main>
    <footer>
      "Profit and loss at expiry, from the premiums that you type. It leaves out fees, interest, dividends and early exercise."
    </footer>
    <toasts.ToastList/>
  </div>
}
