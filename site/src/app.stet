import widgets/toasts
import ./rules/town { Route }
import ./views/route_card { RouteCard }

view Page() {
  <div class="page">
    <header class="masthead">
      <img src="/icon.svg" alt=""/>
      <hgroup>
        <h1>"Three Routes One Square"</h1>
        <p class="hint">
          "You’re the town clerk. Get the buses to meet at the square, without buying more than you need."
        </p>
      </hgroup>
    </header>
    <main>
      <div class="settings">
        for route in Route.all { <RouteCard route={route}/> }
      </div>
    </main>
    <toasts.ToastList/>
  </div>
}
