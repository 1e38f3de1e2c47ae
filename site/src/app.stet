view Page() {
  <main class="flow"><h1>"Option Payoff Notepad"</h1></main>
}
